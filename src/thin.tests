import ./samples { points, terrain }

fn valley() -> Ground {
  terrain("0:0 10:2 20:2.01 30:2 40:9 50:8.9 60:5 70:4.99 80:9 90:20 100:9", 50, 80)
}

test "what has to stay is kept ahead of larger features" {
  expect thin(valley(), points("20:2.01"), [], 6).points
    == points("0:0 20:2.01 50:8.9 70:4.99 80:9 100:9")
}

test "spare room goes to the points that would be missed most" {
  expect thin(valley(), [], [], 8).points == points("0:0 30:2 40:9 50:8.9 70:4.99 80:9 90:20 100:9")
}

test "a section that fits is left alone, and one that can't is refused" {
  expect thin(valley(), [], [], each(11, 100)) == valley()
  expect thin(valley(), points("20:2.01"), [], 5) fails TooManyToKeep { needed: 6 }
}

test "a vertical wall loses its middle before its corners" {
  wall = terrain("0:9 5:9 5:6 5:4 5:1 10:1 20:9", 0, 20)
  expect thin(wall, [], [], 5).points == points("0:9 5:9 5:1 10:1 20:9")
}

test "repeated shots go only as far as the limit needs, and other repeats stay" {
  shape = terrain("0:9 0:9 5:1 5:1 5:1 9:9 9:9", 0, 9)
  shots = points("5:1 9:9")
  expect without_repeats(shape, shots, 7) == shape
  expect without_repeats(shape, shots, 6).points == points("0:9 0:9 5:1 5:1 9:9 9:9")
  expect without_repeats(shape, shots, 2).points == points("0:9 0:9 5:1 9:9")
}

test "a wall that was pasted in twice loses its repeats, and a floodwall keeps both feet" {
  shape = terrain("0:5 0:9 0:5 5:9 5:1 5:9 5:1 9:9", 0, 9)
  expect without_repeats(shape, shape.points, 2).points == points("0:5 0:9 0:5 5:9 5:1 9:9")
}

test "a repeated shot is thinned before any other point, even if it's required" {
  shape = terrain("0:9 3:8.9 5:12 5:12 9:9", 0, 9)
  expect thin(shape, points("5:12"), points("5:12"), 4).points == points("0:9 3:8.9 5:12 9:9")
}
