test "each line is the nearest for twelve minutes of every hour" {
  expect [0, 11, 12, 24, 36, 59, 60].map(minutes => nearest(minutes * minute).title)
    == ["Photo", "Photo", "Tax", "Health", "Records", "Notary", "Photo"]
}

test "the counter takes up the last four of those minutes" {
  expect not is_at_counter(:tax, 20 * minute - 1)
  expect is_at_counter(:tax, 20 * minute) and is_at_counter(:tax, 24 * minute - 1)
  expect not is_at_counter(:tax, 24 * minute)
  expect not is_at_counter(:photo, 20 * minute)
}

test "an arrival moves to the next lap once the counter is behind you" {
  expect arrival(:tax, 0) == 20 * minute
  expect arrival(:tax, 24 * minute - 1) == 20 * minute
  expect arrival(:tax, 24 * minute) == 80 * minute
}
