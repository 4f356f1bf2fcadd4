// Valleys that are built around a levee, so that the right answer doesn't rest on the program's
// rules for finding one.
import random { Rng }
import ./ground { Point }
import ./refusal { Refusal }
import ./samples { cards, points, survey_file }

// The land is at 100. The levee that's tested has its old crest at station 200, between toes at 110
// and 290, and the one across the river is out of any flood's reach. In a mirrored valley, the
// files measure every station from the other end.
data Valley { ground: List<Point>, near_bank: Int, hummock: Int, side: Side }

fn draw_valley(edit rng: Rng) -> Valley {
  // The bluff behind the levee may have a hummock on top, which is smaller than the levee.
  hummock = rng.between(0, 3)
  bluff = "0:{150 - hummock} 20:150 100:100"
  levee = "110:100 200:{100 + rng.between(4, 30)} 290:100"
  Valley {
    ground: points("{bluff} {levee} 300:99 400:{rng.between(70, 95)} 500:99 600:140 700:100"),
    near_bank: rng.choice([200, 290, 300]) else panic("there are choices"),
    hummock,
    side: if rng.chance(0.5) { :left } else { :right },
  }
}

fn Valley.placed(self, point: Point) -> Point {
  if @side == :left { point } else { Point { ..point, station: 700 - point.station } }
}

fn Valley.deck_text(self) -> Text {
  var placed = @ground.map(point => @placed(point))
  if @side == :right { placed.reverse() }
  banks = if @side == :left { "{@near_bank} 600" } else { "100 {700 - @near_bank}" }
  pairs = placed.map(point => "{number.show(point.elevation)} {number.show(point.station)}")
  lines = pairs.chunks(5).map(row => "GR {row.join(" ")}")
  cards("X1 1 {pairs.size} {banks}\n{lines.join("\n")}")
}

// The shots are one stretch, and those that are also in `marked` are marked as crests.
fn Valley.resurveyed(
  self,
  shots: Str,
  flood: Int,
  max_points: Size = 100,
  marked: Str = "",
) -> Revision {
  placed = points(shots).map(shot => {
    "{@placed(shot).station}:{shot.elevation}{if points(marked).has(shot) { ":crest" } else { "" }}"
  })

  surveys = survey.read(survey_file([placed.join(" ")]))
  heights = Heights { by_section: Map(), everywhere: number.read("{flood}") }
  revise(deck.read(@deck_text()), surveys, heights, max_points, 3)
}

test "however far a levee has sunk, a flood that reaches it is reported" (seed: u64) {
  var rng = random.new(seed)
  valley = draw_valley(edit rng)
  top = 100 + rng.between(0, if rng.chance(0.5) { 3 } else { 30 })
  bluff = if rng.chance(0.5) { "0:{150 - valley.hummock} 20:150 100:100" } else { "" }
  shots = "{bluff} 110:100 {rng.between(150, 200)}:{top} 290:{rng.between(99, 100)}"

  wet = valley.resurveyed(shots, top).findings
  expect wet.comparisons.any(each => each.crest.side == valley.side and each.verdict() != :above)
  expect valley.resurveyed(shots, top - 1).findings.at_risk() == 0
}

test "nothing that stands behind a sunken levee is compared in its place" (seed: u64) {
  var rng = random.new(seed)
  var valley = draw_valley(edit rng)

  // The ridge may be lower than the levee was, have far lower land behind it, or end in a wall.
  ridge = "0:{rng.between(40, 100)} {each(40, 110)}:{rng.between(104, 140)}"
  valley.ground = points(ridge) + valley.ground.filter(point => point.station >= 110)
  top = 100 + rng.between(0, 3)
  shots = "110:100 {rng.between(150, 200)}:{top} 290:{rng.between(99, 100)}"

  for max_points in [8, 100] {
    made = valley.resurveyed(shots, top, max_points)
    wet = made.findings.comparisons.filter(each => each.verdict() != :above)
    expect wet is [only]
      and only.crest.side == valley.side
      and only.freeboard() == 0
      and deck.read(made.updated.contents).reach.shapes[0].points.has(only.crest.point)
  }
}

test "a levee's top is reported and outlasts thinning, wherever its bank is" (seed: u64) {
  var rng = random.new(seed)
  valley = draw_valley(edit rng)
  top = "{rng.between(150, 250)}:{100 + rng.between(10, 30)}"
  crest = valley.placed(points(top)[0])

  // A hummock of the levee height is a crest too.
  hummocks =
    points(if valley.hummock == 3 { "20:150" } else { "" }).map(each => valley.placed(each))
  expected = (hummocks + [crest]).sorted_by(point => point.station)

  var accepted = 0
  for max_points in 2..=14 {
    made = valley.resurveyed("110:100 140:101 {top} 260:101 290:100", 105, max_points) catch _ {
      continue
    }

    accepted += 1
    expect deck.read(made.updated.contents).reach.shapes[0].points.has(crest)
    on_side = made.findings.comparisons.filter(each => each.crest.side == valley.side)
    expect on_side.map(each => each.crest.point) == expected
  }

  // Only two ends, two banks, the lowest point, the bluff and the crest may have to stay.
  expect accepted >= 8
}

test "a levee is compared wherever it stands between the land and the river" (seed: u64) {
  var rng = random.new(seed)
  var valley = draw_valley(edit rng)

  // The old ground has no levee on this side, and the bank is anywhere from its land to its river.
  ridge = each("0:100", "0:100 40:150 80:100")
  valley.ground =
    points("{ridge} 100:101 110:100") + valley.ground.filter(point => point.station >= 290)
  valley.near_bank = 10 * rng.between(10, 30)
  (station, top) = (rng.between(130, 270), 100 + rng.between(4, 30))
  crest = valley.placed(points("{station}:{top}")[0])
  shots = "110:100 {station - 10}:100 {station}:{top} {station + 10}:100 290:100"

  made = valley.resurveyed(shots, top, max_points: 8)
  expect made.findings.comparisons
      .filter(each => each.verdict() != :above)
      .map(each => each.crest.point)
    == [crest]

  // It's still there and still compared, in a later run that doesn't survey it.
  heights = Heights { by_section: Map(), everywhere: number.read("{top}") }
  saved = deck.read(valley.resurveyed(shots, top).updated.contents)
  expect revise(saved, Map(), heights, 100, 3).findings.comparisons == made.findings.comparisons
  expect deck.read(made.updated.contents).reach.shapes[0].points.has(crest)
}

test "a sunken crest that's marked is accepted just when the old one goes" (seed: u64) {
  var rng = random.new(seed)
  valley = draw_valley(edit rng)
  station = if rng.chance(0.2) { 200 } else { rng.between(150, 250) }
  crest = "{station}:{rng.between(101, 103)}"
  (from_land, to_river) = (each(false, true), each(false, true))
  shots = "{if from_land { "110:100" } else { "" }} {crest} {if to_river { "290:100" } else { "" }}"

  if (station > 200 and not from_land) or (station < 200 and not to_river) {
    old_crest = number.show(valley.placed(points("200:0")[0]).station)
    expect valley.resurveyed(shots, 100, marked: crest) fails Refusal { reason, .. }
      and reason.contains("station {old_crest}.")
  } else {
    made = valley.resurveyed(shots, 100, marked: crest)
    levee = deck.read(made.updated.contents).reach.shapes[0].points
      .filter(point => 110 <= valley.placed(point).station <= 290)
    expect levee.all(point => point.elevation <= points(crest)[0].elevation)
  }
}
