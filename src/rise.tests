import ./samples { points, terrain }

// The channel runs from station 100 to 120.
fn peaks_of(left: Str, right: Str = "") -> List<Point> {
  shape = terrain("{left} 100:5 110:4 120:5 {right}", 100, 120)
  rises(shape, 3).map(rise => shape.points[rise.peak])
}

test "a rise has to fall by the whole height on both sides" {
  expect peaks_of("0:7 10:10 20:7 30:11 40:9 50:12") == points("10:10 50:12")
  expect peaks_of("0:7 10:10 20:7.01 30:11") == points("30:11")
  expect peaks_of(each("0:7.01 10:10", "0:20")) == []
}

test "of two equal tops with no fall between, the peak is the one nearer the river" {
  expect peaks_of("0:5 10:9 20:{each(9, 7)} 30:9", "130:9 140:9 150:5") == points("30:9 130:9")
}

test "a floodwall is a rise, and an island isn't" {
  expect peaks_of("0:5 10:5 10:9 10:5") == points("10:9")
  expect rises(terrain("0:5 10:1 20:9 30:1 40:5", 0, 40), 3) == []
}
