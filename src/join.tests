import ./samples { points, terrain }

fn steps(old_ground: Str, stretch: Str) -> (Exact7?, Exact7?) {
  (left, right) = ends(terrain(old_ground, 0, 0), points(stretch))
  (left.step, right.step)
}

test "the ground between old points is rounded down, and an old point isn't" {
  expect steps("0:10 3:9 9:5.555", "1:10 9:6") == (0.34, 0.445)
  expect steps("0:-1 3:-2", "1:0") == (1.34, 1.34)
}

test "ground that's a hair under a hundredth isn't rounded up to it" {
  expect steps("0:10 1000:9.99", "0.001:10") == (0.01, 0.01)
}

test "a wall counts by its top, whether it's old or surveyed" {
  expect steps("0:5 10:5 10:9 10:7 20:7", "10:6 10:8 15:9 15:4") == (-1, 2)
  expect steps("0:5 10:5 10:9 10:7 20:7", "5:5") == (0, 0)
}

test "there's no step beyond the old ground" {
  expect steps("0:5 10:5", "-0.01:5 10:4") == (none, -1)
  expect steps("0:5 10:5", "0:6 10.01:4") == (1, none)
}
