// Random rivers and surveys, and the files that state them. They're drawn from a seed, since lists
// that are generated this deep inside one another are seldom long enough to hold several stretches.
import random { Rng }
import ./model { Shots, Spot, decimal, hundredth, unit }
import ./samples { cards }

// `spot` is what the deck should hold, and `measured` is the finer elevation that the crew read.
pub data Row { spot: Spot, measured: Int, marks: Text }

// One section's X1 and GR cards. A copy has none of the second, and a bank of 0 is the one it
// copies.
pub data Outline { cards: Text, is_copy: Bool, left_bank: Int, right_bank: Int }

// A section, and its survey from left to right. It wasn't resurveyed if that's empty.
pub data Plan { outline: Outline, stretches: List<List<Row>>, walks_backward: Bool }

// Each section's number is its position.
pub data River { plans: List<Plan> }

fn one_of<T: Copy>(edit rng: Rng, items: [T]) -> T { items[rng.below(items.size)] }

// Generated seeds often repeat, so each gives several rivers, and a short run meets the rare kinds.
pub fn draw(seed: u64) -> List<River> {
  var rng = random.new(seed)
  List.filled_by(10, _ => draw_river(edit rng))
}

fn draw_river(edit rng: Rng) -> River {
  var plans = List<Plan>()

  // Elevations in the mountains don't fit the first field once they have an offset.
  base = one_of(edit rng, [-20, 5200])

  // With few heights to choose from, there are ties.
  heights = one_of(edit rng, [3, 256])
  for id in 0..rng.between(1, 6) {
    plans.push(Plan {
      outline: draw_outline(edit rng, id, base, heights),
      stretches: if rng.chance(0.4) { draw_stretches(edit rng, base, heights) } else { [] },
      walks_backward: rng.chance(0.5),
    })
  }

  River { plans }
}

fn draw_outline(edit rng: Rng, id: Int, base: Int, heights: Int) -> Outline {
  offset = if rng.chance(0.5) { decimal(hundredth * rng.between(-128, 127)) } else { "_" }
  factor = if rng.chance(0.4) {
    one_of(edit rng, ["0", "1", "2", "1.5", "1.125", ".93"])
  } else {
    "_"
  }

  adjustments = "500 450 520 {factor} {offset}"
  if id > 0 and rng.chance(0.6) {
    (left, right) = (one_of(edit rng, [0, 0, 25, 43]), one_of(edit rng, [0, 0, 97, 120]))
    return Outline {
      cards: "X1 {id} 0 {left} {right} {adjustments}\n",
      is_copy: true,
      left_bank: unit * left,
      right_bank: unit * right,
    }
  }

  var text = "X1 {id} 7 40 100 {adjustments}"
  has_walls = rng.chance(0.5)
  stations = if has_walls {
    [10, 40, 40, 70, 100, 100, 150]
  } else {
    [10, 25, 40, 70, 100, 120, 150]
  }

  for index, station in stations {
    text.add("{if index % 5 == 0 { "\nGR" } else { "" }} {base + rng.below(heights)} {station}")
  }

  Outline { cards: text + "\n", is_copy: false, left_bank: 40 * unit, right_bank: 100 * unit }
}

fn draw_stretches(edit rng: Rng, base: Int, heights: Int) -> List<List<Row>> {
  // A crew that paces in tens lands on the old stations, and so on walls. A step of 0 is a new
  // wall.
  pace = one_of(edit rng, [1, 10])
  var station = pace * rng.below(one_of(edit rng, [50, 256]) / pace)
  var rows = List<Row>(), ends = List<Int>()
  for _ in 0..rng.between(1, 4) {
    for index in 0..rng.between(1, one_of(edit rng, [2, 12])) {
      if index > 0 {
        station += pace * rng.between(0, if pace == 1 { 12 } else { 4 })
      }

      elevation = unit * base + one_of(edit rng, [unit, 37 * hundredth]) * rng.below(heights)
      rows.push(Row {
        spot: Spot { station: unit * station, elevation },
        measured: elevation + hundredth / 10 * rng.below(10),
        marks: if rng.chance(0.15) { "crest" } else { "" },
      })
    }

    ends.push(rows.size)
    station += pace * rng.between(1, 60 / pace)
  }

  middle = rows.count(row => row.spot.station < 70 * unit)
  if middle > 0 and rng.chance(0.4) { rows[rng.below(middle)].marks.add(" left_bank") }
  if middle < rows.size and rng.chance(0.4) {
    rows[rng.between(middle, rows.size - 1)].marks.add(" right_bank")
  }

  List.filled_by(ends.size, index => copy rows[(ends.get(index - 1) else 0)..ends[index]])
}

pub fn River.deck_text(self) -> Text { cards(@plans.map(plan => plan.outline.cards).join("")) }

pub fn River.is_expanded(self, at: Size) -> Bool {
  @plans[at].outline.is_copy
    and @plans[at].stretches.is_empty()
    and not @plans[at - 1].stretches.is_empty()
}

// Returns none if the section wasn't resurveyed.
pub fn Plan.shots(self) -> Shots? {
  if @stretches.is_empty() { return none }
  rows = @stretches.join([])
  Shots {
    stretches: @stretches.map(stretch => stretch.map(row => row.spot)),
    crests: rows.filter(row => row.marks.contains("crest")).map(row => row.spot),
    left_bank: rows.first_where(row => row.marks.contains("left_bank"))?.spot.station,
    right_bank: rows.first_where(row => row.marks.contains("right_bank"))?.spot.station,
  }
}

// Returns none if nothing was resurveyed.
pub fn River.survey_text(self) -> Text? {
  var lines = List<Text>()
  for id, plan in @plans {
    var walked = List<Text>()
    for name, rows in plan.stretches {
      // A stretch that's only a wall has no direction, and is taken as it's listed.
      is_wall = rows[0].spot.station == rows[rows.size - 1].spot.station
      for row in if plan.walks_backward and is_wall { rows.reversed() } else { copy rows } {
        walked.push("{id},{decimal(row.spot.station)},{decimal(row.measured)},{row.marks},{name}")
      }
    }

    lines.append(if plan.walks_backward { walked.reversed() } else { walked })
  }

  if lines.is_empty() { return none }
  "section,station,elevation,mark,stretch\n{lines.join("\n")}"
}
