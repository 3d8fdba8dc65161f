import ./clock { minute }
import ./fixtures { empty_office, office_with_photo_line }
import ./office { Office }

fn play_out(take office: Office, presses: [Int]) -> Attempt {
  var attempt = Attempt(office)
  for minutes in presses { attempt.press_at(minutes * minute) }
  attempt.stroll_until(240 * minute)
  attempt
}

// In an empty office, a lap of five presses ends at 56 minutes.
const par = 56 * minute

test "a clean win on the planner's last mat earns three stars, even after a change of mind" {
  expect stars(play_out(empty_office(), [0, 12, 24, 36, 59]), par) == 3
  late = play_out(office_with_photo_line([2]), [0, 1, 12, 24, 36, 48, 60])
  expect stars(late, 68 * minute) == 3
}

test "a lost place and a slow finish each cost a star" {
  expect stars(play_out(empty_office(), [12, 24, 36, 48, 60]), par) == 2
  careless = play_out(office_with_photo_line([2]), [0, 12, 24, 36, 48, 60, 61])
  expect stars(careless, 68 * minute) == 2 and stars(careless, par) == 1
}

test "a perfect win earns only the first star once the try has gone back" {
  var attempt = play_out(empty_office(), [0, 12, 24, 36])
  attempt.go_back(4)
  expect stars(attempt, par) == 0
  attempt.press()
  attempt.stroll_until(240 * minute)
  expect attempt.visit.now == par and stars(attempt, par) == 1
  expect Merit.all.filter(merit => earns(attempt, merit, par)) == [Merit.permit]
}

test "four stamps earn nothing" {
  expect stars(play_out(empty_office(), [0, 12, 24, 36]), par) == 0
}

test "a shoe's stints end when its turn does, or at closing" {
  careless = play_out(office_with_photo_line([2]), [0, 12, 60, 61]).visit
  expect stints(careless, :left) == [
    Stint { desk: :photo, from: 0, to: 50 * minute, is_stamped: false },
    Stint { desk: :photo, from: 61 * minute, to: 68 * minute, is_stamped: true },
  ]
  expect stints(careless, :right).map(stint => stint.desk) == [Desk.tax]
  expect stints(play_out(office_with_photo_line([30]), [0]).visit, :left)[0].to == 240 * minute
}
