import ./samples { points, terrain }

// The channel runs from station 100 to 120.
fn peaks_of(left: Str, right: Str = "") -> List<Point> {
  shape = terrain("{left} 100:5 110:4 120:5 {right}", 100, 120)
  rises(shape, 3).map(rise => shape.points[rise.peak])
}

test "a rise has to fall by the whole height on both sides" {
  expect peaks_of("0:7 10:10 20:7 30:11 40:9 50:12") == points("10:10 50:12")
  expect peaks_of("0:7 10:10 20:7.01 30:11") == points("30:11")
  expect peaks_of(each("0:7.01 10:10", "0:20")) == []
}

test "of two equal tops with no fall between, the peak is the one nearer the river" {
  expect peaks_of("0:5 10:9 20:{each(9, 7)} 30:9", "130:9 140:9 150:5") == points("30:9 130:9")
}

test "a floodwall is a rise, and a low island isn't" {
  expect peaks_of("0:5 10:5 10:9 10:5") == points("10:9")
  expect rises(terrain("0:5 10:1 20:7.99 30:1 40:5", 0, 40), 3) == []
}

// The left bank is at station 100, and the channel's lowest point at 200. The ground's mirror image
// has to give the same peaks.
fn peaks_inside(left: Str) -> List<Point> {
  shape = terrain("{left} 200:0 300:20", 100, 300)
  mirrored = Ground { points: mirror(shape.points), left_bank: -300, right_bank: -100 }
  found = rises(shape, 3).map(rise => shape.points[rise.peak])
  expect rises(mirrored, 3).map(rise => mirrored.points[rise.peak]) == mirror(found)
  found
}

fn mirror(line: [Point]) -> List<Point> {
  line.reversed().map(point => Point { ..point, station: -point.station })
}

test "a peak inside the bank has to stand the levee height above the ground at or outside it" {
  expect peaks_inside("100:7 150:10") == points("150:10")
  expect peaks_inside("0:7 100:10 120:2 150:10") == points("100:10 150:10")
  expect peaks_inside("100:7.01 120:2 150:10") == []
  expect peaks_inside("0:7 100:10.01 120:2 150:10") == points("100:10.01")
}

test "at a bank that has no point, the ground is on the line between two" {
  expect peaks_inside("50:12 150:2 160:10") == points("160:10")
  expect peaks_inside("50:12.0000001 150:2 160:10") == []
}

test "a rise behind the innermost such peak counts as if it were outside the bank" {
  expect peaks_inside("100:7 110:4 120:8 130:4 150:10 160:2 170:6") == points("120:8 150:10")
}
