import ./clock { hour, minute, time_of_day }
import ./fixtures { early_birds, empty_office, office_with_photo_line, stroll_to_minute }

fn finish(office: Office, shoes: Int = 2) -> Text? {
  time_of_day((try quickest(office, shoes: shoes)).ends_at())
}

test "an empty office takes one lap" { expect finish(empty_office()) == "9:56" }

test "a stamp that's needed from further along costs another lap" {
  var office = empty_office()
  office.clerks[1].needs = [:records]
  expect finish(office) == "10:20"
}

test "two shoes overlap two waits, where one has to come back" {
  var office = empty_office()
  office.clerks[3].neighbors = early_birds([3, 3, 3, 1])
  office.clerks[4].neighbors = early_birds([3, 3, 3, 2, 3, 3])
  for late in 4..6 { office.clerks[4].neighbors[late].comes_at = hour }
  expect finish(office) == "10:56"
  expect finish(office, shoes: 1) == "11:44"
}

test "there's no plan if the office closes too soon" {
  expect finish(Office { ..empty_office(), closes_at: 50 * minute }) is none
}

test "a regular can still press on the last tick of their minute, and not on the next" {
  (ticks, first_press, ends_at) = each((29, 29, "9:56"), (30, 85, "10:08"))
  var visit = Visit(empty_office())
  for _ in 0..ticks { visit.tick() }
  plan = quickest_from(visit) else panic("there's no plan")
  expect plan.presses[0] == first_press and time_of_day(plan.ends_at()) == ends_at
}

// Both shoes would be stamped after 11:00, and the other windows would then take until 11:56.
test "a good place is given up where that finishes sooner" {
  var office = office_with_photo_line([3, 3, 3, 3])
  office.clerks[1].neighbors = early_birds([3, 3, 3, 3, 1])
  var visit = Visit(office)
  for minutes in [0, 12] {
    stroll_to_minute(edit visit, minutes)
    visit.press()
  }

  plan = quickest_from(visit) else panic("there's no plan")
  expect plan.presses.map(at => at / minute) == [17, 29, 41, 53, 77]
  expect time_of_day(plan.ends_at()) == "11:20"
}
