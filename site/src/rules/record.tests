test "the next day is the first gap in the record" {
  var record = Record {}
  for day in [0, 2] { record.add_win(day, Best { stars: 1, finished_at: 900 }) }
  expect record.next_day(3) == 1
  record.add_win(1, Best { stars: 1, finished_at: 900 })
  expect record.next_day(3) == 2
}

test "the best stars and the best time are kept separately" {
  var record = Record {}
  record.add_win(4, Best { stars: 2, finished_at: 900 })
  record.add_win(4, Best { stars: 1, finished_at: 800 })
  expect record.bests.get(4) == Best { stars: 2, finished_at: 800 }
}
