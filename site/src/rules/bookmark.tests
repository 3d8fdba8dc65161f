import ./clock { hour, minute }
import ./random_play { Act, muddle_through, perform }
import ./visit { Happening }

fn saved_and_reopened(day: Int, attempt: Attempt) -> Attempt? {
  json.decode<Bookmark>(json.encode(Bookmark(day, attempt))).reopen()
}

test "a try comes back whole, with its stops and its help, after any play" (
  day: u8,
  acts: List<Act>,
) {
  number = Int(day) % days.size
  var attempt = Attempt(days[number].office())
  for act in acts { perform(edit attempt, act) }
  expect saved_and_reopened(number, attempt) == if attempt.visit.is_over() { none } else { attempt }
}

test "so does one with stamps, lost places and fetched shoes, on every day" {
  var seen = Set<Text>()
  for seed in 0..150 {
    attempt = muddle_through(seed % days.size, seed)
    if attempt.visit.is_over() { continue }
    expect saved_and_reopened(seed % days.size, attempt) == attempt
    for entry in attempt.visit.log { seen.add(entry.what.name) }
  }

  expect seen.size == Happening.all.size
}

test "a bookmark has the presses that did something, even several on one tick" {
  var attempt = Attempt(days[0].office())

  // The last of these finds no shoe to leave.
  for minutes in [5, 5, 5, 41, 53] { attempt.press_at(minutes * minute) }
  saved = `{"day":0,"now":265,"presses":[25,25,25,205],"is_helped":false}`
  expect json.encode(Bookmark(0, attempt)) == saved
  expect json.decode<Bookmark>(saved).reopen() == attempt
}

test "a day reopens up to its last tick, and not once it's won or lost" {
  (presses, last_tick) = each(([], 7 * hour - 1), ([25, 205, 385, 565, 745], 1060))
  var bookmark = Bookmark { day: 0, now: last_tick, presses, is_helped: false }
  var attempt = bookmark.reopen() else panic("the day is still under way")
  attempt.tick()
  bookmark.now += 1
  expect attempt.visit.is_over() and bookmark.reopen() is none
}

test "a bookmark that no play could have made doesn't reopen" {
  sound = Bookmark { day: 0, now: 300, presses: [25, 205], is_helped: false }
  expect sound.reopen() is not none
  damaged = each(
    Bookmark { ..sound, day: -1 },
    Bookmark { ..sound, day: days.size },
    Bookmark { ..sound, now: -1, presses: [] },
    Bookmark { ..sound, now: 204 },
    Bookmark { ..sound, now: Int.max_value() },
    Bookmark { ..sound, presses: [205, 25] },
    Bookmark { ..sound, presses: [-25] },
    Bookmark { ..sound, presses: [25, 205, 265] },
    Bookmark { ..sound, presses: [Int.max_value()] },
  )
  expect damaged.reopen() is none
}

test "no bookmark makes it panic" (bookmark: Bookmark, day: u8) {
  _ = bookmark.reopen()
  _ = Bookmark { ..bookmark, day: Int(day) % days.size }.reopen()
}
