import ./samples { points, terrain }

fn crest_points(shape: Ground, marked: Str = "") -> List<Point> {
  found = of_resurveyed(shape, shape, points(marked), 3)
  if marked.is_empty() { expect of_unsurveyed(shape, 3) == found }
  found.map(crest => crest.point)
}

test "a bluff doesn't hide the levee in front of it" {
  valley = terrain("0:40 5:41 30:8 40:12 45:9 50:1 55:9 60:13 70:8 99:30", 45, 55)
  expect crest_points(valley) == points("40:12 60:13")
  expect candidates(valley, valley, [], 3).has(Point { station: 5, elevation: 41 })
}

test "where the ground only rises, its top is the crest" {
  expect crest_points(terrain("0:14 10:9 20:1 30:9", 10, 30)) == points("0:14 30:9")
  expect crest_points(terrain("5:3", 5, 5)) == points("5:3 5:3")
}

test "marks replace the inferred crest on their own side alone" {
  valley = terrain("0:8 10:11 20:8 40:12 45:9.5 47:10 50:1 55:9 60:13 70:8", 45, 55)
  expect of_resurveyed(valley, valley, points("47:10 10:11"), 3) == [
    Crest { side: :left, point: Point { station: 10, elevation: 11 }, is_marked: true },
    Crest { side: :left, point: Point { station: 47, elevation: 10 }, is_marked: true },
    Crest { side: :right, point: Point { station: 60, elevation: 13 }, is_marked: false },
  ]
}

test "the top of a wall that stands at the lowest point is on its own side" {
  flume = terrain("0:9 0:1 20:1 20:8", 0, 20)
  expect of_resurveyed(flume, flume, points("20:8 0:9"), 3).map(crest => crest.side)
    == [:left, :right]
}

test "what's left of a levee is a crest, unless it was moved and marked" {
  before = terrain("0:40 5:42 10:8 20:8 30:8 40:12 45:8 50:1 55:9", 45, 55)
  after = terrain("0:40 5:42 10:8 20:8 30:8 40:9 45:8 50:1 55:9", 45, 55)
  expect inferred(before, after, 3, :left) == points("5:42 40:9")
  expect of_resurveyed(before, after, [], 3).map(crest => crest.point) == points("5:42 40:9 55:9")
  expect of_resurveyed(before, after, points("20:8"), 3).map(crest => crest.point)
    == points("20:8 55:9")
}

test "an island that stands the levee height above the land is taken for a levee" {
  expect crest_points(terrain("0:5 10:9 15:3 20:12 25:1 30:9", 10, 30)) == points("10:9 20:12 30:9")
  expect crest_points(terrain("0:9 10:2 15:12 20:1 30:9", 10, 30)) == points("15:12 30:9")
}

test "a lower island isn't taken for a levee, and nor is the far side of the river" {
  expect crest_points(terrain("0:5 10:9 15:3 20:8.99 25:1 30:9", 10, 30)) == points("10:9 30:9")
  expect crest_points(terrain("0:9 10:2 15:4.99 20:1 30:9", 10, 30)) == points("0:9 30:9")
  expect crest_points(terrain("0:1 10:2 20:9 30:1", 10, 20)) == points("10:2 20:9")
}

test "a rise has a row of its own unless another comes before one of its falls" {
  valley = terrain("0:8 10:9 20:9.01 30:12 35:9.01 40:9 45:8 50:1 55:9", 45, 55)
  expect crest_points(valley, "10:9") == points("10:9 30:12 55:9")
  expect crest_points(valley, "40:9") == points("30:12 40:9 55:9")
  on_rise = each("20:9.01", "30:12", "35:9.01")
  expect crest_points(valley, on_rise) == points("{on_rise} 55:9")
}

test "a side's crests run from left to right" {
  before = terrain("0:9 5:1 10:8 15:12 20:8 50:42 55:40", 0, 10)
  after = terrain("0:9 5:1 10:8 15:9 20:8 50:42 55:40", 0, 10)
  expect of_resurveyed(before, after, [], 3).map(crest => crest.point) == points("0:9 15:9 50:42")
}
