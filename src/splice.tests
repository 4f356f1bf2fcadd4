import random
import ./refusal { Refusal }
import ./samples { points, survey_file, terrain }

fn valley() -> Ground {
  terrain("0:8 10:12 20:9 30:9 50:1 70:9 80:9 90:12 100:8", 30, 70)
}

fn survey_of(stretches: [Text]) -> Survey {
  survey.read(survey_file(stretches)).get(1) else panic("it has points")
}

test "two levees are replaced, and the channel between them stays" {
  expect splice(valley(), survey_of(["5:8 12:14 20:9.5", "85:9 91:13 110:7"]))
    == terrain("0:8 5:8 12:14 20:9.5 30:9 50:1 70:9 80:9 85:9 91:13 110:7", 30, 70)
}

test "a bank that isn't marked keeps its station, on the new ground" {
  expect splice(valley(), survey_of(["20:10 35:9"]))
    == terrain("0:8 10:12 20:10 30:9.33 35:9 50:1 70:9 80:9 90:12 100:8", 30, 70)
}

test "rounding doesn't build up from one added point to the next" {
  expect splice(valley(), survey_of(["5:9 35:10"]), [10, 20, 20]).points[..6]
    == points("0:8 5:9 10:9.16 20:9.5 30:9.83 35:10")
}

test "a marked bank moves, but never past the other" {
  surveyed = survey_of(["20:10 35:9:left_bank"])
  expect splice(valley(), surveyed)
    == terrain("0:8 10:12 20:10 35:9 50:1 70:9 80:9 90:12 100:8", 35, 70)
  expect splice(valley(), survey_of(["80:9:left_bank"])) fails Refusal {
    reason: "the left bank is to the right of the right bank",
  }
}

test "a wall at the end of a stretch stands, unless it was surveyed" {
  flume = terrain("0:9 10:9 10:1 20:1 20:9 30:9", 10, 20)
  expect splice(flume, survey_of(["0:8 10:11", "20:11 30:8"]))
    == terrain("0:8 10:11 10:1 20:1 20:11 30:8", 10, 20)
  expect splice(flume, survey_of(["10:10 10:2 20:2 20:10"]))
    == terrain("0:9 10:10 10:2 20:2 20:10 30:9", 10, 20)
}

test "two levees in one stretch don't fill in the river" {
  expect splice(
    valley(),
    survey_of(each(["10:13 20:9 80:9 90:13"], ["10:13 33:8 67:8 90:13"])),
  ) fails Refusal { .. }
  expect splice(valley(), survey_of(["30:9 50:7 70:9"])) fails Refusal { .. }
  expect splice(valley(), survey_of(["30:9 50:5 70:9"])).points.size == 9
}

test "a shot of a wall's top takes the place of its old top" {
  flume = terrain("0:5 10:9 10:1 20:1 20:9 30:5", 10, 20)
  expect splice(flume, survey_of(["10:7"])).points == points("0:5 10:7 10:1 20:1 20:9 30:5")
  expect splice(flume, survey_of(["15:1 20:7"])).points == points("0:5 10:9 10:1 15:1 20:7 30:5")
}

test "a shot at the foot of a floodwall leaves it standing" {
  floodwall = terrain("0:5 10:5 10:9 10:5 20:1 30:9", 10, 30)
  expect splice(floodwall, survey_of(["0:5 10:5.1"])).points
    == points("0:5 10:5.1 10:9 10:5 20:1 30:9")
}

test "a wall that's surveyed alone faces the way that it did" {
  flume = terrain("0:5 10:9 10:1 20:1 20:9 30:5", 10, 20)
  expect splice(flume, survey_of([each("10:7 10:2", "10:2 10:7")])).points
    == points("0:5 10:7 10:2 20:1 20:9 30:5")
}

// A wall at station 10 with its top at 20: a step down, a step up or a floodwall.
fn walled() -> Ground {
  terrain(
    "0:8 {each("10:20 10:8", "10:8 10:20", "10:8 10:20 10:9", "10:9 10:20 10:8")} 20:8",
    0,
    20,
  )
}

fn top_at_wall(shape: Ground) -> Number? {
  shape.points.filter(point => point.station == 10).map(point => point.elevation).max()
}

test "a wall is as high as a shot of its top, and a shot of its foot doesn't lower it" {
  before = walled()
  (height, is_top) = each((7, false), (8, false), (10, false), (15, true), (19, true), (22, true))
  stretch = each("10:{height}", "5:8 10:{height}", "10:{height} 15:8")
  after = splice(before, survey_of([stretch]))

  // A stretch that comes from the top's side has surveyed the top, wherever it ends.
  wall = before.points.filter(point => point.station == 10)
  covers_top = (stretch.starts_with("5:") and wall.first()?.elevation == 20)
    or (stretch.ends_with(" 15:8") and wall.last()?.elevation == 20)
  expected = if is_top { height } else if covers_top { max(height, 8) } else { 20 }
  expect top_at_wall(after) == number.read("{expected}")
}

test "several shots that are all low on a wall leave its top, and what lies beyond it" {
  before = walled()
  heights = each([7, 8], [8, 7], [8, 10], [10, 9, 8], [8, 9, 8])
  shots = heights.map(height => "10:{height}").join(" ")
  (from_left, to_right) = each(("", ""), ("5:8", ""), ("", "15:8"))
  after = splice(before, survey_of(["{from_left} {shots} {to_right}"]))

  expect top_at_wall(after) == 20
  expect points(shots).all(shot => after.points.has(shot))
  (was, now) = (split_at_top(before), split_at_top(after))
  if not from_left.is_empty() { expect now.1 == was.1 }
  if not to_right.is_empty() { expect now.0 == was.0 }
}

fn split_at_top(shape: Ground) -> (List<Point>, List<Point>) {
  top = shape.points.find_max_by(point => point.elevation) else panic("it has points")
  (copy shape.points[..top], copy shape.points[top + 1..])
}

test "it makes no difference which way a stretch at a wall was walked" {
  before = terrain("0:8 {each("10:20 10:8", "10:8 10:20")} 20:8", 0, 20)
  shots = each("10:7 10:19", "10:7 10:12 10:19", "5:8 10:7 10:19", "10:19 15:8")
  backward = shots.words().list().reversed().join(" ")
  expect splice(before, survey_of([shots])) == splice(before, survey_of([backward]))
}

test "no old point outlasts a stretch that was measured over it" (seed: u64) {
  var rng = random.new(seed)

  // The old station has as many places as a card could give it, and an instrument may read more.
  places = rng.between(0, 6)
  whole = rng.below(10.pow(7 - places))
  station = each(-1, 1) * (10.pow(7) * whole + 10.pow(7 - places) * rng.below(10.pow(places)))
  (from, to) =
    (station - rng.below(10.pow(rng.below(7))), station + rng.below(10.pow(rng.below(7))))
  spell = [station, from, to][..].map(units => number.show(number.Exact7.units(units)))
  if spell[0].size > 8 { return }

  before = terrain("-99999999:1 {spell[0]}:9 99999999:1", 99999999, 99999999)
  after = splice(before, survey_of(["{spell[1]}:5 {spell[2]}:5"]))
  expect after.points.all(point => point.elevation < 9)
}

test "two tall levees in one stretch, with the banks on top, don't fill in the river" {
  leveed =
    terrain("70:105 130:125 190:105 200:104 240:95 280:104 290:105 350:125 410:105", 130, 350)
  expect splice(leveed, survey_of([
    "70:105 130:125 190:105 290:105 350:125 410:105",
  ])) fails Refusal { .. }
}

test "a survey of both levees is accepted just when it has the river bed too" (seed: u64) {
  var rng = random.new(seed)

  // The levees' slopes are 3 to 1, and their inner toes are at 0 and `width`.
  (height, depth, width) = (rng.between(3, 25), rng.between(3, 40), 10 * rng.between(5, 100))
  base = 3 * height
  west = "{-2 * base}:100 {-base}:{100 + height} 0:100"
  east = "{width}:100 {width + base}:{100 + height} {width + 2 * base}:100"
  (left_bank, right_bank) = each((0, width), (-base, width + base))
  before = terrain(
    "{west} {width / 2}:{100 - depth} {east}",
    number.Exact7(left_bank),
    number.Exact7(right_bank),
  )
  expect splice(before, survey_of(["{west} {east}"])) fails Refusal { .. }

  // The deepest water may have moved, and the bed may have silted up.
  moved = "{width * rng.between(3, 7) / 10}:{100 - depth}"
  silted = List.filled_by(9, at => "{width * (at + 1) / 10}:99").join(" ")
  _ = splice(before, survey_of(["{west} {each(moved, silted)} {east}"]))
}

test "a step across most of the river is refused if it's high, whatever the bed's shape" (
  seed: u64,
) {
  var rng = random.new(seed)

  // The banks are at 100 and 200, and 20 above the lowest point. The sides may be walls, and the
  // bed may be level, tilted or rough, with its lowest point anywhere.
  (left_toe, right_toe) = (100 + 10 * rng.below(3), 200 - 10 * rng.below(3))
  stations = [left_toe] + List.filled_by(rng.below(3), at => 140 + 20 * at) + [right_toe]
  lowest = rng.below(stations.size)
  bed = List.filled_by(stations.size, at => {
    "{stations[at]}:{if at == lowest { 0 } else { rng.below(3) }}"
  })

  before = terrain("0:20 100:20 {bed.join(" ")} 200:20 300:20", 100, 200)
  (from, to) = (90 + 5 * rng.below(7), 210 - 5 * rng.below(7))
  (high, low) = (rng.between(11, 20), rng.between(0, 2))
  expect splice(before, survey_of(["50:25 {from}:{high} {to}:{high} 250:25"])) fails Refusal {
    reason,
  } and reason.contains("jumps over the channel")

  _ = splice(before, survey_of(["50:25 {from}:{low} {to}:{low} 250:25"]))
}

test "a wall's point that's level with its new top stays" {
  slot = terrain("0:9 10:9 10:1 10:9 20:9", 0, 20)
  expect splice(slot, survey_of(["10:9 15:8"])).points == points("0:9 10:9 10:1 10:9 15:8 20:9")
}

test "a floodwall's landward foot isn't taken for its top, however deep the other is" {
  quay = terrain("0:18 10:18 10:20 10:1 20:1 30:20", 10, 30)
  expect splice(quay, survey_of([each("0:18 10:18.2", "10:18.2")])).points
    == points("0:18 10:18.2 10:20 10:1 20:1 30:20")
}

test "a stretch may touch or cross an end of the old ground, but not lie beyond it" {
  stretch = each("-9:7 0:8", "-9:7 5:8", "0:7", "100:7", "100:8 109:7", "95:8 109:7")
  _ = splice(valley(), survey_of([stretch]))
  expect splice(valley(), survey_of([stretch, each("-20:7 -10:8", "110:7")])) fails Refusal { .. }
  expect splice(valley(), survey_of([each("-9:7 -0.01:8", "100.01:8 109:7")])) fails Refusal { .. }
}

test "a point that's added at a bank doesn't hide a climb to the old crest" {
  levee = terrain("0:8 10:12 20:9 50:1 70:9", 12, 70)
  expect splice(levee, survey_of(["15:10:crest"])) fails Refusal { reason }
    and reason.contains("old point at station 10.")
}

test "a marked crest may be level with an old point, or below a surveyed one" {
  _ = splice(valley(), survey_of(["11:12:crest"]))
  _ = splice(valley(), survey_of(each(["10:12 11:10:crest"], ["10:12", "11:10:crest"])))
}

// The channel is 100 wide and 10 deep, and its bed climbs from 0 to 2.
fn tilted() -> Ground { terrain("0:10 100:10 100:0 200:2 200:10 300:10", 100, 200) }

test "a high step passes over the lowest point if the bed under it is within a tenth of that" {
  expect splice(tilted(), survey_of(["150:5.01 200:5.01"])) fails Refusal { .. }
  _ = splice(tilted(), survey_of([each("150.01:5.01 200:5.01", "150:5 200:5.01")]))
}

test "a step that stops at a wall doesn't pass over its foot" {
  flume = terrain("0:10 100:10 100:0 200:0 200:10 300:10", 0, 300)
  expect splice(flume, survey_of(["0:10 100:10", "200:10 300:10"])) == flume
}
