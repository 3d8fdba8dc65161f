// A saved record that has been edited or damaged: what's read of it, and then what the page shows.
import json
import test_tabs { css, wait }
import ./page_helpers {
  nearly_won, open_game, open_on, perfect_monday, play_day, saved_bests, tally, text,
}
import ./rules/record { Best, Record }

test "a saved result is read only if a win could have given it" {
  (stars, finished_at, is_kept) =
    each((0, 0, false), (1, 0, true), (3, 900, true), (4, 900, false), (2, -1, false))
  saved = Record { bests: Map.of([7], day => (day, Best { stars, finished_at })) }
  expect Record.parse(json.encode(saved)) == if is_kept { saved } else { Record {} }
}

// With so few days, results often share one.
type FewDays = Int where 0 <= it <= 3
type Stars = Int where 1 <= it <= 3
type Ticks = Int where 0 <= it <= 2100

// Any JSON at all can stand for a whole result, or for any part of one.
type Written =
  | good(day: FewDays, stars: Stars, finished_at: Ticks)
  | odd_result(json.Sample)
  | odd_day(json.Sample)
  | odd_best(FewDays, json.Sample)
  | odd_stars(FewDays, json.Sample)
  | odd_time(FewDays, json.Sample)

fn Written.text(self) -> Text {
  match self {
    :good(day, stars, at) => json.fill(`[?, {"stars": ?, "finished_at": ?}]`, day, stars, at)
    :odd_result(odd) => odd.tree().json()
    :odd_day(odd) => json.fill(`[?, {"stars": 1, "finished_at": 900}]`, odd.tree())
    :odd_best(day, odd) => json.fill(`[?, ?]`, day, odd.tree())
    :odd_stars(day, odd) => json.fill(`[?, {"stars": ?, "finished_at": 900}]`, day, odd.tree())
    :odd_time(day, odd) => json.fill(`[?, {"stars": 1, "finished_at": ?}]`, day, odd.tree())
  }
}

test "each saved result counts just as it would alone, whatever is saved beside it" (
  results: List<Written>,
) {
  // Each is read here as the only result of a Record, and not as a pair like a damaged record's.
  alone = results
    .filter_map(written => json.try_decode<Record>(`{"bests":[` + written.text() + "]}"))
    .flat_map(record => record.bests.map((day, best) => (day, best)))
    .filter(((_, best)) => best.stars is 1..=3 and best.finished_at >= 0)

  parsed = Record.parse(`{"bests":[` + results.map(written => written.text()).join(",") + "]}")
  expect parsed is not none
  bests = (parsed else Record {}).bests
  expect bests.size == Set.of(alone.map(((day, _)) => day)).size
  for day, best in bests {
    own = alone.filter(((other, _)) => other == day)
    expect best.stars == own.map(((_, one)) => one.stars).max()
    expect best.finished_at == own.map(((_, one)) => one.finished_at).min()
  }
}

test "a damaged record starts the player on the first day" with test_tabs {
  tab = open_game()
  tab.store(:local, "record", "goat")
  tab.reload()
  expect text(tab, ".form h2") == "Application to keep a goat"
}

test "a record that isn't a list of results counts for nothing, and is set aside at the next win"
    with test_tabs {
  set_time_limit(120s)
  tab = open_game()
  unreadable = each("goat", `{"bests":{"5":{"stars":2,"finished_at":1500}}}`)
  tab.store(:local, "record", unreadable)
  open_on(tab, nearly_won(0, false))
  expect tally(tab) == "You have 0 of 15 permits, and 0 of 45 stars."
  tab.click("Carry on")
  wait(10s)
  expect saved_bests(tab) == ["day 0: 3 stars, 12:32"]
  expect tab.stored(:local, "record.unread") == unreadable
}

test "an impossible result in the record doesn't break the calendar, or hide a real win"
    with test_tabs {
  tab = open_game()
  impossible = `[0,{"stars":9223372036854775807,"finished_at":900}]`
  tab.store(:local, "record", `{"bests":[` + impossible + `,[1,{"stars":2,"finished_at":900}]]}`)
  expect tally(tab) == "You have 1 of 15 permits, and 2 of 45 stars."
}

test "a result with two and a half stars costs no other, before or after the next win"
    with test_tabs {
  set_time_limit(180s)
  tab = open_game()
  damaged = `{"bests":[[5,{"stars":2,"finished_at":1500}],[6,{"stars":2.5,"finished_at":1500}]]}`
  tab.store(:local, "record", damaged)
  tab.reload()
  expect tally(tab) == "You have 1 of 15 permits, and 2 of 45 stars."
  tab.click("Start strolling")
  play_day(tab, perfect_monday)
  tab.reload()
  expect tally(tab) == "You have 2 of 15 permits, and 5 of 45 stars."
}

test "a result with no time, and one that's only a word, don't hide a good one after them"
    with test_tabs {
  tab = open_game()
  damaged = `{"bests":[[6,{"stars":2}],[7,"won"],[5,{"stars":2,"finished_at":1500}]]}`
  tab.store(:local, "record", damaged)
  tab.reload()
  expect tally(tab) == "You have 1 of 15 permits, and 2 of 45 stars."
}

// These reach a little past what the game saves. A later version might have more days.
type OddDay = Int where -2 <= it <= 20
type OddStars = Int where -1 <= it <= 5
type OddTime = Int where -300 <= it < 1800

test "whatever is saved, the calendar shows and counts just the possible wins on its own days" (
  results: List<(OddDay, OddStars, OddTime)>,
) with test_tabs {
  set_time_limit(120s)
  bests = Map.of(results, ((day, stars, finished_at)) => (Int(day), Best { stars, finished_at }))
  tab = open_game()
  tab.store(:local, "record", json.encode(Record { bests }))
  tab.click("Days")

  var permits = 0, total = 0
  for day, best in bests {
    if day is not 0..=14 or best.stars is not 1..=3 or best.finished_at < 0 { continue }
    expect tab.count(css(".day-{day} .earned")) == best.stars
    permits += 1
    total += best.stars
  }

  expect text(tab, ".tally") == "You have {permits} of 15 permits, and {total} of 45 stars."
  expect tab.count(css(".day .earned")) == total and tab.count(css(".result small")) == permits
}
