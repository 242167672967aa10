fn histogram(counts: [(u8, Size)]) -> Histogram {
  var reuses = empty_histogram
  for (age, count) in counts { reuses[age] = count }
  reuses
}

test "the threshold is just above the age that would break the limit" {
  reuses = histogram([(2, 10), (5, 3), (9, 1)])
  expect lowest_threshold(reuses, 0) == 10
  expect lowest_threshold(reuses, 3) == 6
  expect lowest_threshold(reuses, 4) == 3  // Reaching the limit exactly still meets it.
  expect lowest_threshold(reuses, 14) == 1
}

test "pages that are in constant use don't count against the limit" {
  expect lowest_threshold(empty_histogram, 0) == 1
  expect lowest_threshold(histogram([(0, 1000)]), 0) == 1
}

test "there's no threshold if even the oldest pages are used too often" {
  expect lowest_threshold(histogram([(255, 2)]), 1) is none
  expect lowest_threshold(histogram([(254, 2)]), 1) == 255
}
