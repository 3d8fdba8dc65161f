// Plays the real days with random presses, and compares each shoe's fate with plain arithmetic.
import ./calendar { days }
import ./circuit { nearest }
import ./line { Foot }
import ./visit { Entry, Visit }

// When the turn of a shoe that's left now will end, and whether the player will be there for it.
fn predict(visit: Visit) -> (Int, Bool) {
  number = visit.now % 300 / 60
  line = visit.line(nearest(visit.now))
  start = visit.now + line.places.sum(place => place.turn_length) - line.spent
  end = start + visit.office.patience
  for at in start..end {
    if 60 * number + 40 <= at % 300 < 60 * number + 60 { return (at, true) }
  }

  (end, false)
}

fn check_outcome(visit: Visit, entry: Entry, predicted: (Int, Bool)) {
  if entry.what is not :stamped | :turned_away | :missed { return }
  expect (entry.at, entry.what != :missed) == predicted
  if entry.what == :missed { return }

  earlier = visit.log.filter(other => other.at < entry.at)
  earned = earlier.filter(other => other.what == :stamped).map(other => other.desk)
  needs = visit.office.clerk(entry.desk).needs
  expect (entry.what == :stamped) == needs.all(need => earned.has(need))
}

test "every turn ends when and how the line ahead of it says" (day: u8, gaps: [u8; 24]) {
  var visit = Visit(days[Int(day) % days.size].office()), predictions = [(0, false); 2]
  for gap in gaps {
    if visit.move() is :drop(foot) { predictions[Int(foot)] = predict(visit) }
    visit.press()

    checked = visit.log.size
    for _ in 0..gap { visit.tick() }
    for entry in visit.log[checked..] { check_outcome(visit, entry, predictions[Int(entry.foot)]) }
    for foot in Foot.all {
      if visit.spot(foot) is :in_line(_) { expect visit.now <= predictions[Int(foot)].0 }
    }
  }
}
