import ./samples { points }

test "a line that's a hair under a hundredth keeps it in the deck, but not in the report" {
  line = points("0:10 1000:9.99")
  expect new_point(line, 0.001)?.elevation == 10 and elevation_at(line, 0.001) == 9.99
  expect new_point(line, 0.01)?.elevation == 9.99 and elevation_at(line, 0.01) == 9.99
}

test "the upper bound is never under the line, and the nearest elevation may be" {
  [left, right] = points("0:0 3:1") else panic("there are two")
  expect nearest(left, right, 1) == 0.3333333 and upper_bound(left, right, 1) == 0.3333334
  expect nearest(left, right, 2) == 0.6666667 and upper_bound(left, right, 2) == 0.6666667
  expect upper_bound(left, right, 1.5) == 0.5
}
