import ./calendar { days }
import ./clock { time_of_day }
import ./fixtures { early_birds, empty_office, office_with_photo_line, stroll_to_minute }

fn story(visit: Visit) -> List<Text> {
  visit.log.map(entry => "{time_of_day(entry.at)} {entry.what.name} {entry.desk.name}")
}

// The player passes Photo's counter from 8 to 12 minutes past each hour.
fn drop_at_photo(take office: Office, until_minute: Int) -> Visit {
  var visit = Visit(office)
  visit.press()
  stroll_to_minute(edit visit, until_minute)
  visit
}

test "arriving during your turn gets the stamp and the shoe" {
  visit = drop_at_photo(office_with_photo_line([2, 3]), 70)
  expect story(visit) == ["9:00 dropped photo", "9:50 called photo", "10:08 stamped photo"]
  expect visit.has_stamp(:photo) and visit.spot(:left) == :worn
}

test "arriving before your turn keeps the place for another lap" {
  visit = drop_at_photo(office_with_photo_line([3, 3, 3, 2]), 130)
  expect story(visit) == ["9:00 dropped photo", "10:50 called photo", "11:08 stamped photo"]
}

test "a turn that passes loses the place, and the shoe waits to be fetched" {
  var visit = drop_at_photo(office_with_photo_line([2]), 71)
  expect visit.spot(:left) == :set_aside(:photo) and not visit.has_stamp(:photo)
  visit.press()
  expect story(visit)[1..] == ["9:20 called photo", "9:50 missed photo", "10:11 fetched photo"]
  expect visit.spot(:left) == :worn
}

test "a shoe that's set aside is fetched only at its own window, even by a barefoot player" {
  var office = office_with_photo_line([2])
  office.clerks[1].neighbors = early_birds([3])
  var visit = drop_at_photo(office, 12)
  visit.press()

  (minutes, left, right) = each(
    (66, Spot.worn, Spot.set_aside(:tax)),
    (78, Spot.set_aside(:photo), Spot.worn),
    (90, Spot.set_aside(:photo), Spot.set_aside(:tax)),
  )
  stroll_to_minute(edit visit, minutes)
  visit.press()
  expect visit.spot(:left) == left and visit.spot(:right) == right
}

test "a turn counts from its first tick to its last, and no further" {
  (takes, is_stamped) = each(
    (38 * minute, false),
    (38 * minute + 1, true),
    (72 * minute - 1, true),
    (72 * minute, false),
  )
  var office = office_with_photo_line([1])
  office.clerks[0].neighbors[0].takes = takes
  expect drop_at_photo(office, 200).has_stamp(:photo) == is_stamped
}

test "arriving with only some of the stamps loses the place" {
  var office = office_with_photo_line([3, 3])
  office.clerks[0].needs = [:tax, :notary]
  var visit = drop_at_photo(office, 12)
  visit.press()
  stroll_to_minute(edit visit, 70)
  expect visit.has_stamp(:tax) and not visit.has_stamp(:photo)
  expect story(visit).last() == "10:08 turned_away photo"
  expect visit.line(:photo).places.is_empty() and visit.spot(:left) == :worn
}

test "a stamp that's earned while a shoe waits counts when its turn comes" {
  var office = office_with_photo_line([3, 3])
  office.clerks[0].needs = [:tax]
  var visit = drop_at_photo(office, 12)
  visit.press()
  stroll_to_minute(edit visit, 70)
  expect visit.has_stamp(:photo)
}

test "there's no third shoe" {
  var office = office_with_photo_line([3, 3])
  office.clerks[1].neighbors = early_birds([3, 3])
  var visit = drop_at_photo(office, 12)
  visit.press()
  stroll_to_minute(edit visit, 24)
  expect visit.move() == :barefoot
  visit.press()
  expect story(visit) == ["9:00 dropped photo", "9:12 dropped tax"]
}

test "a shoe that's reclaimed and left again goes behind whoever came meanwhile" {
  var office = office_with_photo_line([3, 1])
  office.clerks[0].neighbors[1].comes_at = 2 * minute
  var visit = drop_at_photo(office, 5)
  expect visit.line(:photo).places[1].holder == :shoe(:left)
  visit.press()
  visit.press()
  expect visit.line(:photo).places.map(place => place.holder is :shoe(_)) == [false, false, true]
}

test "an eager press can't throw away a turn, or join a line that's done with" {
  var visit = drop_at_photo(empty_office(), 4)
  visit.press()
  stroll_to_minute(edit visit, 9)
  visit.press()
  expect story(visit) == ["9:00 dropped photo", "9:00 called photo", "9:08 stamped photo"]
}

test "a neighbor waits for room in a full line, and the player needn't" {
  var visit = Visit(office_with_photo_line([1, 1, 1, 1, 1, 1, 1]))
  expect visit.line(:photo).places.size == 6
  visit.press()
  stroll_to_minute(edit visit, 20)
  expect visit.line(:photo).places.map(place => place.holder is :shoe(_))
    == [false, false, false, false, true, false]
}

test "the fifth stamp wins only if it comes before closing" {
  (closes_at, is_won) = each((56 * minute, false), (56 * minute + 1, true))
  var visit = Visit(Office { ..empty_office(), closes_at })
  for minutes in 12..=60 by 12 {
    visit.press()
    stroll_to_minute(edit visit, minutes)
  }

  expect visit.is_over() and visit.is_won() == is_won and visit.now == 56 * minute
}

test "a shoe that's called too early to be met can still be taken out" {
  var visit = Visit(days[2].office())
  stroll_to_minute(edit visit, 137)
  visit.press()
  stroll_to_minute(edit visit, 254)
  expect visit.line(:tax).called() == :left and visit.has_papers_for(:tax)
  visit.press()
  expect story(visit)[0] == "11:17 dropped tax" and story(visit).last() == "1:14 withdrawn tax"
}

test "a shoe can be taken out until it's called, however well timed it is" {
  var visit = drop_at_photo(office_with_photo_line([3, 3, 1]), 69)
  expect visit.move() == :reclaim(:left)
  stroll_to_minute(edit visit, 70)
  expect visit.move() == :keep_walking
}

// The mat starts at 68 minutes, so a 30-minute turn that starts at 38 is over just too soon.
test "a press is ignored only if the turn and the day both last until the mat" {
  (takes, closes_at, expected) = each(
    (38 * minute, 99 * minute, Move.reclaim(:left)),
    (38 * minute + 1, 99 * minute, Move.keep_walking),
    (50 * minute, 68 * minute, Move.reclaim(:left)),
    (50 * minute, 68 * minute + 1, Move.keep_walking),
  )
  var office = Office { ..office_with_photo_line([1]), closes_at }
  office.clerks[0].neighbors[0].takes = takes
  var visit = drop_at_photo(office, each(60, 67))
  expect visit.move() == expected
  expect walking_on_earns_stamp(visit) == (expected == :keep_walking)
  stroll_to_minute(edit visit, 72)
  expect visit.has_stamp(:photo) == (expected == :keep_walking)
}
