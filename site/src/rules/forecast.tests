import random
import ./circuit { nearest }
import ./clock { hour, minute }
import ./fixtures { empty_office, office_with_photo_line, stroll_to_minute }
import ./office { Office, Pace }

// The player passes Photo from 68 to 72 minutes, so a 30-minute turn has to start after 38 minutes
// and before 72.
test "the odds follow from the folders ahead" {
  (folders, expected) = each(
    (3, Odds.hopeless),
    (4, Odds.likely),
    (5, Odds.sure),
    (7, Odds.likely),
    (8, Odds.hopeless),
    (9, Odds.doubtful),
  )
  found = forecast(Visit(office_with_photo_line([folders - 1, 1])), :photo)
  expect found.start.usual == folders * 10 * minute and found.odds == expected
}

test "a forecast doesn't give away how long people will really take" {
  var dawdling = office_with_photo_line([2, 3])
  dawdling.clerks[0].neighbors[1].takes += 3 * minute
  expect forecast(Visit(dawdling), :photo)
    == forecast(Visit(office_with_photo_line([2, 3])), :photo)
}

test "only the folders ahead of your shoe count, less what's been done" {
  var office = office_with_photo_line([3, 2, 3])
  office.clerks[0].neighbors[2].comes_at = minute
  var visit = Visit(office)
  visit.press()
  stroll_to_minute(edit visit, 20)
  expect forecast(visit, :photo).start.usual == 50 * minute
  expect forecast(visit, :photo).meeting == 68 * minute
}

test "a turn that can't be reached before closing is hopeless" {
  office = Office { ..office_with_photo_line([2, 3]), closes_at: hour }
  expect forecast(Visit(office), :photo).odds == :hopeless
}

test "a sure turn is never missed, and a hopeless one is never met" (
  seed: u16,
  pace: Pace,
  minutes: u8,
) {
  var office = Office { ..empty_office(), closes_at: 5 * hour }, rng = random.new(seed)
  desk = nearest(Int(minutes) * minute)
  office.clerks[Int(desk)].pace = pace
  office.clerks[Int(desk)].neighbors = crowd.gather(edit rng, pace, [:parcel, :pillow], 5 * hour)

  var visit = Visit(office), given = Set<Odds>()
  stroll_to_minute(edit visit, minutes)
  given.add(forecast(visit, desk).odds)
  visit.press()
  while visit.spot(:left) is :in_line(_) and not visit.is_over() {
    given.add(forecast(visit, desk).odds)
    visit.tick()
  }

  expect not given.has(if visit.has_stamp(desk) { :hopeless } else { :sure })
}
