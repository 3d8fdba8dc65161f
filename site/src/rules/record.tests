// With so few days, results often share one.
type FewDays = Int where 0 <= it <= 3
type Stars = Int where 1 <= it <= 3
type Ticks = Int where 0 <= it <= 2100

// Any JSON at all can stand for a whole result, or for any part of one.
type Written =
  | good(day: FewDays, stars: Stars, finished_at: Ticks)
  | odd_result(json.Sample)
  | odd_day(json.Sample)
  | odd_best(FewDays, json.Sample)
  | odd_stars(FewDays, json.Sample)
  | odd_time(FewDays, json.Sample)

fn Written.text(self) -> Text {
  match self {
    :good(day, stars, at) => json.fill(`[?, {"stars": ?, "finished_at": ?}]`, day, stars, at)
    :odd_result(odd) => odd.tree().json()
    :odd_day(odd) => json.fill(`[?, {"stars": 1, "finished_at": 900}]`, odd.tree())
    :odd_best(day, odd) => json.fill(`[?, ?]`, day, odd.tree())
    :odd_stars(day, odd) => json.fill(`[?, {"stars": ?, "finished_at": 900}]`, day, odd.tree())
    :odd_time(day, odd) => json.fill(`[?, {"stars": 1, "finished_at": ?}]`, day, odd.tree())
  }
}

test "each saved result counts just as it would alone, whatever is saved beside it" (
  results: List<Written>,
) {
  alone = results
    .filter_map(written => json.try_decode<(Int, Best)>(written.text()))
    .filter(((_, best)) => best.stars is 1..=3 and best.finished_at >= 0)

  parsed = Record.parse(`{"bests":[` + results.map(written => written.text()).join(",") + "]}")
  expect parsed is not none
  bests = (parsed else Record {}).bests
  expect bests.size == Set.of(alone.map(((day, _)) => day)).size
  for day, best in bests {
    own = alone.filter(((other, _)) => other == day)
    expect best.stars == own.map(((_, one)) => one.stars).max()
    expect best.finished_at == own.map(((_, one)) => one.finished_at).min()
  }
}
