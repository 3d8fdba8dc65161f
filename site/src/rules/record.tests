test "the next day is the first gap in the record" {
  var record = Record {}
  for day in [0, 2] { record.add_win(day, Best { stars: 1, finished_at: 900 }) }
  expect record.next_day(3) == 1
  record.add_win(1, Best { stars: 1, finished_at: 900 })
  expect record.next_day(3) == 2
}

test "the best stars and the best time are kept separately" {
  var record = Record {}
  record.add_win(4, Best { stars: 2, finished_at: 900 })
  record.add_win(4, Best { stars: 1, finished_at: 800 })
  expect record.bests.get(4) == Best { stars: 2, finished_at: 800 }
}

test "a record covers another just when adding that would change nothing" {
  var record = Record {}, other = Record {}
  record.add_win(0, Best { stars: 2, finished_at: 900 })
  other.add_win(each(0, 1), Best { stars: each(1..=3), finished_at: each(899..=901) })
  var merged = copy record
  merged.add_all(other)
  expect record.covers(other) == (merged == record)
  expect record.covers(Record {})
}
