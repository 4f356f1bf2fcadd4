import ./ground { Ground }
import ./number
import ./samples { points, terrain }
import ./splice { splice, survey_of }

test "a wall at the end of a stretch stands, unless it was surveyed" {
  flume = terrain("0:9 10:9 10:1 20:1 20:9 30:9", 10, 20)
  expect splice(flume, survey_of(["0:8 10:11", "20:11 30:8"]))
    == terrain("0:8 10:11 10:1 20:1 20:11 30:8", 10, 20)
  expect splice(flume, survey_of(["10:10 10:2 20:2 20:10"]))
    == terrain("0:9 10:10 10:2 20:2 20:10 30:9", 10, 20)
}

test "a shot of a wall's top takes the place of its old top" {
  flume = terrain("0:5 10:9 10:1 20:1 20:9 30:5", 10, 20)
  expect splice(flume, survey_of(["10:7"])).points == points("0:5 10:7 10:1 20:1 20:9 30:5")
  expect splice(flume, survey_of(["15:1 20:7"])).points == points("0:5 10:9 10:1 15:1 20:7 30:5")
}

test "a wall's point that's level with its new top stays" {
  slot = terrain("0:9 10:9 10:1 10:9 20:9", 0, 20)
  expect splice(slot, survey_of(["10:9 15:8"])).points == points("0:9 10:9 10:1 10:9 15:8 20:9")
}

test "a shot at the foot of a floodwall leaves it standing" {
  floodwall = terrain("0:5 10:5 10:9 10:5 20:1 30:9", 10, 30)
  expect splice(floodwall, survey_of(["0:5 10:5.1"])).points
    == points("0:5 10:5.1 10:9 10:5 20:1 30:9")
}

test "a floodwall's landward foot isn't taken for its top, however deep the other is" {
  quay = terrain("0:18 10:18 10:20 10:1 20:1 30:20", 10, 30)
  expect splice(quay, survey_of([each("0:18 10:18.2", "10:18.2")])).points
    == points("0:18 10:18.2 10:20 10:1 20:1 30:20")
}

test "a wall that's surveyed alone faces the way that it did" {
  flume = terrain("0:5 10:9 10:1 20:1 20:9 30:5", 10, 20)
  expect splice(flume, survey_of([each("10:7 10:2", "10:2 10:7")])).points
    == points("0:5 10:7 10:2 20:1 20:9 30:5")
}

// A wall at station 10 with its top at 20: a step down, a step up or a floodwall.
fn walled() -> Ground {
  terrain(
    "0:8 {each("10:20 10:8", "10:8 10:20", "10:8 10:20 10:9", "10:9 10:20 10:8")} 20:8",
    0,
    20,
  )
}

fn top_at_wall(shape: Ground) -> Number? {
  shape.points.filter(point => point.station == 10).map(point => point.elevation).max()
}

test "a wall is as high as a shot of its top, and a shot of its foot doesn't lower it" {
  before = walled()
  (height, is_top) = each((7, false), (8, false), (10, false), (15, true), (19, true), (22, true))
  stretch = each("10:{height}", "5:8 10:{height}", "10:{height} 15:8")
  after = splice(before, survey_of([stretch]))

  // A stretch that comes from the top's side has surveyed the top, wherever it ends.
  wall = before.points.filter(point => point.station == 10)
  covers_top = (stretch.starts_with("5:") and wall.first()?.elevation == 20)
    or (stretch.ends_with(" 15:8") and wall.last()?.elevation == 20)
  expected = if is_top { height } else if covers_top { max(height, 8) } else { 20 }
  expect top_at_wall(after) == number.read("{expected}")
}

test "several shots that are all low on a wall leave its top, and what lies beyond it" {
  before = walled()
  heights = each([7, 8], [8, 7], [8, 10], [10, 9, 8], [8, 9, 8])
  shots = heights.map(height => "10:{height}").join(" ")
  (from_left, to_right) = each(("", ""), ("5:8", ""), ("", "15:8"))
  after = splice(before, survey_of(["{from_left} {shots} {to_right}"]))

  expect top_at_wall(after) == 20
  expect points(shots).all(shot => after.points.has(shot))
  (was, now) = (split_at_top(before), split_at_top(after))
  if not from_left.is_empty() { expect now.1 == was.1 }
  if not to_right.is_empty() { expect now.0 == was.0 }
}

fn split_at_top(shape: Ground) -> (List<Point>, List<Point>) {
  top = shape.points.find_max_by(point => point.elevation) else panic("it has points")
  (copy shape.points[..top], copy shape.points[top + 1..])
}

test "it makes no difference which way a stretch at a wall was walked" {
  before = terrain("0:8 {each("10:20 10:8", "10:8 10:20")} 20:8", 0, 20)
  shots = each("10:7 10:19", "10:7 10:12 10:19", "5:8 10:7 10:19", "10:19 15:8")
  backward = shots.words().list().reversed().join(" ")
  expect splice(before, survey_of([shots])) == splice(before, survey_of([backward]))
}
