// What the page promises about a shoe, against what then happens to it.
import random
import ./rules/calendar { days }
import ./rules/circuit { counter_time }

// What was said of a waiting shoe at one moment. `button` is empty unless its line was the nearest.
data Remarks { card: Text, button: Text, outlook: Forecast }

fn remarks_on(visit: Visit, foot: Foot) -> Remarks? {
  :in_line(desk) = visit.spot(foot) else return none
  Remarks {
    card: shoe_status(visit, foot, true).1,
    button: if desk == nearest(visit.now) { move_label(visit) } else { "" },
    outlook: forecast(visit, desk),
  }
}

// `end` is none if the office closed first.
fn expect_true(said: Remarks, end: Entry?) {
  (is_stamped, is_met) = (end?.what == :stamped, end?.what is some(:stamped | :turned_away))
  advice = timing_advice(said.outlook)
  if said.button == "Your turn! Nearly there…" { expect said.card.starts_with("served at") }
  if said.card.starts_with("served at") { expect is_stamped }
  if said.card == "will be missed" { expect not is_met }
  if advice == "You won’t be here for this turn." { expect not is_met }
  if advice.starts_with("Good timing") {
    expect is_met
    expect end is some(met)
      and said.outlook.meeting is some(at)
      and (met.at - at).abs() < counter_time
  }
}

test "the button, the cards and the advice keep their word for both shoes" (day: u8, seed: u32) {
  set_time_limit(120s)
  var visit = Visit(days[Int(day) % days.size].office()), rng = random.new(seed)
  var remarks: List<List<Remarks>> = [[], []]
  while not visit.is_over() {
    for foot in Foot.all {
      if remarks_on(visit, foot) is some(said) { remarks[Int(foot)].push(said) }
    }

    seen = visit.log.size
    if rng.below(100) == 0 { visit.press() } else { visit.tick() }
    for entry in visit.log[seen..] {
      if entry.what == :dropped { remarks[Int(entry.foot)].clear() }
      if entry.what is not :stamped | :turned_away | :missed { continue }
      for said in remarks[Int(entry.foot)] { expect_true(said, entry) }
    }
  }

  for foot in Foot.all {
    if visit.spot(foot) is not :in_line(_) { continue }
    for said in remarks[Int(foot)] { expect_true(said, none) }
  }
}
