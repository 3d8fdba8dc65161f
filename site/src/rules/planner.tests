import ./clock { hour, time_of_day }
import ./fixtures { early_birds, empty_office }

fn finish(office: Office, shoes: Int = 2) -> Text? {
  time_of_day((try quickest(office, shoes: shoes)).ends_at())
}

test "an empty office takes one lap" { expect finish(empty_office()) == "9:56" }

test "a stamp that's needed from further along costs another lap" {
  var office = empty_office()
  office.clerks[1].needs = [:records]
  expect finish(office) == "10:20"
}

test "two shoes overlap two waits, where one has to come back" {
  var office = empty_office()
  office.clerks[3].neighbors = early_birds([3, 3, 3, 1])
  office.clerks[4].neighbors = early_birds([3, 3, 3, 2, 3, 3])
  for late in 4..6 { office.clerks[4].neighbors[late].comes_at = hour }
  expect finish(office) == "10:56"
  expect finish(office, shoes: 1) == "11:44"
}

test "there's no plan if the office closes too soon" {
  expect finish(Office { ..empty_office(), closes_at: 50 * minute }) is none
}
