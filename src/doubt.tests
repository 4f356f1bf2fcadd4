import random
import ./refusal { Refusal }
import ./samples { terrain }
import ./splice { splice, survey_of, valley }

test "a stretch may touch or cross an end of the old ground, but not lie beyond it" {
  stretch = each("-9:7 0:8", "-9:7 5:8", "0:7", "100:7", "100:8 109:7", "95:8 109:7")
  _ = splice(valley(), survey_of([stretch]))
  expect splice(valley(), survey_of([stretch, each("-20:7 -10:8", "110:7")])) fails Refusal { .. }
  expect splice(valley(), survey_of([each("-9:7 -0.01:8", "100.01:8 109:7")])) fails Refusal { .. }
}

test "a point that's added at a bank doesn't hide a climb to the old crest" {
  levee = terrain("0:8 10:12 20:9 50:1 70:9", 12, 70)
  expect splice(levee, survey_of(["15:10:crest"])) fails Refusal { reason }
    and reason.contains("old point at station 10.")
}

test "a marked crest may be level with an old point, or below a surveyed one" {
  _ = splice(valley(), survey_of(["11:12:crest"]))
  _ = splice(valley(), survey_of(each(["10:12 11:10:crest"], ["10:12", "11:10:crest"])))
}

test "two levees in one stretch don't fill in the river" {
  expect splice(
    valley(),
    survey_of(each(["10:13 20:9 80:9 90:13"], ["10:13 33:8 67:8 90:13"])),
  ) fails Refusal { .. }
  expect splice(valley(), survey_of(["30:9 50:7 70:9"])) fails Refusal { .. }
  expect splice(valley(), survey_of(["30:9 50:5 70:9"])).points.size == 9
}

test "two tall levees in one stretch, with the banks on top, don't fill in the river" {
  leveed =
    terrain("70:105 130:125 190:105 200:104 240:95 280:104 290:105 350:125 410:105", 130, 350)
  expect splice(leveed, survey_of([
    "70:105 130:125 190:105 290:105 350:125 410:105",
  ])) fails Refusal { .. }
}

test "a survey of both levees is accepted just when it has the river bed too" (seed: u64) {
  var rng = random.new(seed)

  // The levees' slopes are 3 to 1, and their inner toes are at 0 and `width`.
  (height, depth, width) = (rng.between(3, 25), rng.between(3, 40), 10 * rng.between(5, 100))
  base = 3 * height
  west = "{-2 * base}:100 {-base}:{100 + height} 0:100"
  east = "{width}:100 {width + base}:{100 + height} {width + 2 * base}:100"
  (left_bank, right_bank) = each((0, width), (-base, width + base))
  before = terrain(
    "{west} {width / 2}:{100 - depth} {east}",
    number.Exact7(left_bank),
    number.Exact7(right_bank),
  )
  expect splice(before, survey_of(["{west} {east}"])) fails Refusal { .. }

  // The deepest water may have moved, and the bed may have silted up.
  moved = "{width * rng.between(3, 7) / 10}:{100 - depth}"
  silted = List.filled_by(9, at => "{width * (at + 1) / 10}:99").join(" ")
  _ = splice(before, survey_of(["{west} {each(moved, silted)} {east}"]))
}

test "a step across most of the river is refused if it's high, whatever the bed's shape" (
  seed: u64,
) {
  var rng = random.new(seed)

  // The banks are at 100 and 200, and 20 above the lowest point. The sides may be walls, and the
  // bed may be level, tilted or rough, with its lowest point anywhere.
  (left_toe, right_toe) = (100 + 10 * rng.below(3), 200 - 10 * rng.below(3))
  stations = [left_toe] + List.filled_by(rng.below(3), at => 140 + 20 * at) + [right_toe]
  lowest = rng.below(stations.size)
  bed = List.filled_by(stations.size, at => {
    "{stations[at]}:{if at == lowest { 0 } else { rng.below(3) }}"
  })

  before = terrain("0:20 100:20 {bed.join(" ")} 200:20 300:20", 100, 200)
  (from, to) = (90 + 5 * rng.below(7), 210 - 5 * rng.below(7))
  (high, low) = (rng.between(11, 20), rng.between(0, 2))
  expect splice(before, survey_of(["50:25 {from}:{high} {to}:{high} 250:25"])) fails Refusal {
    reason,
  } and reason.contains("jumps over the channel")

  _ = splice(before, survey_of(["50:25 {from}:{low} {to}:{low} 250:25"]))
}

// The channel is 100 wide and 10 deep, and its bed climbs from 0 to 2.
fn tilted() -> Ground { terrain("0:10 100:10 100:0 200:2 200:10 300:10", 100, 200) }

test "a high step passes over the lowest point if the bed under it is within a tenth of that" {
  expect splice(tilted(), survey_of(["150:5.01 200:5.01"])) fails Refusal { .. }
  _ = splice(tilted(), survey_of([each("150.01:5.01 200:5.01", "150:5 200:5.01")]))
}

test "a step that stops at a wall doesn't pass over its foot" {
  flume = terrain("0:10 100:10 100:0 200:0 200:10 300:10", 0, 300)
  expect splice(flume, survey_of(["0:10 100:10", "200:10 300:10"])) == flume
}
