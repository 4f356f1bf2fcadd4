// Random rivers and surveys, and the files that state them. They're drawn from a seed, since lists
// that are generated this deep inside one another are seldom long enough to hold several stretches.
import random { Rng }
import ./model { Shots, Spot, decimal, hundredth, unit }
import ./number { Exact7, Number }
import ./samples { cards }

// `spot` is what the deck should hold, and `measured` is the finer elevation that the crew read.
pub data Row { spot: Spot, measured: Int, marks: Text }

// One section's X1 and GR cards. A copy has no GR cards, and a bank of 0 is the one that it copies.
// It's stretched if it has a width factor, or copies a section that's stretched.
pub data Outline { header: Text, ground: Text, left_bank: Int, right_bank: Int, is_stretched: Bool }

// The cards that go before a section's header and after it, and the stations named by the roughness
// and bridge tables that apply to it, which may be an earlier section's.
pub data Tables { leading: Text, trailing: Text, roughness: List<Int>, bridge: List<Int> }

// A section, and its survey from left to right. It wasn't resurveyed if that's empty.
pub data Plan {
  outline: Outline,
  tables: Tables,
  stretches: List<List<Row>>,
  walks_backward: Bool,
  is_dropped: Bool = false,
}

// Each section's number is its position.
pub data River { plans: List<Plan>, newline: Text }

// A levee height. The rivers' ground may vary by 2 feet, or by 255.
pub type Feet = Int where 1 <= it <= 100

fn one_of<T: Copy>(edit rng: Rng, items: [T]) -> T { items[rng.below(items.size)] }

// Generated seeds often repeat, so each gives several rivers, and a short run meets the rare kinds.
pub fn draw(seed: u64) -> List<River> {
  var rng = random.new(seed)
  List.filled_by(10, _ => draw_river(edit rng))
}

fn draw_river(edit rng: Rng) -> River {
  var plans = List<Plan>()

  // Elevations in the mountains don't fit the first field once they have an offset.
  base = one_of(edit rng, [-20, 5200])

  // With few heights to choose from, there are ties.
  heights = one_of(edit rng, [3, 256])
  has_tables = rng.chance(0.5)
  for _ in 0..rng.between(1, 6) {
    plans.push(Plan {
      outline: draw_outline(edit rng, plans, base, heights),
      tables: if has_tables { draw_tables(edit rng, plans) } else { no_tables },
      stretches: if rng.chance(0.4) { draw_stretches(edit rng, base, heights) } else { [] },
      walks_backward: rng.chance(0.5),
    })
  }

  River { plans, newline: one_of(edit rng, ["\n", "\r\n"]) }
}

fn draw_outline(edit rng: Rng, earlier: [Plan], base: Int, heights: Int) -> Outline {
  offset = if rng.chance(0.5) { decimal(hundredth * rng.between(-128, 127)) } else { "_" }
  factor = if rng.chance(0.4) {
    one_of(edit rng, ["0", "1", "2", "1.5", "1.125", ".93", ".933333"])
  } else {
    "_"
  }

  has_factor = not ["_", "0", "1"].has(factor)
  lengths = List.filled_by(3, _ => {
    if rng.chance(0.2) { "_" } else { decimal(hundredth * rng.below(1_000_000)) }
  })

  rest = "{lengths.join(" ")} {factor} {offset} 1"
  if earlier.last() is some(previous) and rng.chance(0.6) {
    (left, right) = (one_of(edit rng, [0, 0, 25, 43]), one_of(edit rng, [0, 0, 97, 120]))
    return Outline {
      header: "X1 {earlier.size} 0 {left} {right} {rest}\n",
      ground: "",
      left_bank: unit * left,
      right_bank: unit * right,
      is_stretched: has_factor or previous.outline.is_stretched,
    }
  }

  has_walls = rng.chance(0.5)
  stations = if has_walls {
    one_of(edit rng, [[10, 40, 40, 70, 100, 100, 150], [10, 40, 40, 40, 70, 100, 150]])
  } else {
    [10, 25, 40, 70, 100, 120, 150]
  }

  pairs = stations[..].map(station => "{base + rng.below(heights)} {station}")
  Outline {
    header: "X1 {earlier.size} 7 40 100 {rest}\n",
    ground: "GR {pairs[..5].join(" ")}\nGR {pairs[5..].join(" ")}\n",
    left_bank: 40 * unit,
    right_bank: 100 * unit,
    is_stretched: has_factor,
  }
}

const no_tables = Tables { leading: "", trailing: "", roughness: [], bridge: [] }

fn draw_tables(edit rng: Rng, earlier: [Plan]) -> Tables {
  var tables = Tables { ..no_tables, roughness: earlier.last()?.tables.roughness else [] }
  match rng.below(8) {
    0 | 1 => {
      (middle, end) = (one_of(edit rng, [25, 40, 120]), one_of(edit rng, [150, 200, 900]))
      tables.leading = "{one_of(edit rng, ["NH", "NK"])} 2 .06 {middle} .035 {end}\n"
      tables.roughness = [unit * middle, unit * end]
    }
    2 | 3 => {
      tables.leading = "NC .06 .06 .035\n"
      tables.roughness = []
    }
    4 => tables.leading = "NC _ _ _ .3 .5\nQT 1 12000\n"
    else => {}
  }

  match rng.below(8) {
    0 => {
      tables.trailing = "X3 10\nBT 2 25 9999 9998 120 9999 9998\n"
      tables.bridge = [25 * unit, 120 * unit]
    }
    1 => tables.trailing = "X3 10\n"
    else => {}
  }

  tables
}

fn draw_stretches(edit rng: Rng, base: Int, heights: Int) -> List<List<Row>> {
  // A crew that paces in tens lands on the old stations, and so on walls. A step of 0 is a new
  // wall.
  pace = one_of(edit rng, [1, 10])
  var station = pace * rng.below(one_of(edit rng, [50, 256]) / pace)
  var rows = List<Row>(), ends = List<Int>()
  for _ in 0..rng.between(1, 4) {
    for index in 0..rng.between(1, one_of(edit rng, [2, 12])) {
      if index > 0 {
        station += pace * rng.between(0, if pace == 1 { 12 } else { 4 })
      }

      elevation = unit * base + one_of(edit rng, [unit, 37 * hundredth]) * rng.below(heights)
      rows.push(Row {
        spot: Spot { station: unit * station, elevation },
        measured: elevation + hundredth / 10 * rng.below(10),
        marks: if rng.chance(0.15) { "crest" } else { "" },
      })
    }

    ends.push(rows.size)
    station += pace * rng.between(1, 60 / pace)
  }

  middle = rows.count(row => row.spot.station < 70 * unit)
  if middle > 0 and rng.chance(0.4) { rows[rng.below(middle)].marks.add(" left_bank") }
  if middle < rows.size and rng.chance(0.4) {
    rows[rng.between(middle, rows.size - 1)].marks.add(" right_bank")
  }

  stretches =
    List.filled_by(ends.size, index => copy rows[(ends.get(index - 1) else 0)..ends[index]])

  // One stretch beyond the old ground refuses the whole river, so most surveys have none.
  if rng.chance(0.1) { return stretches }
  stretches.filter(stretch => {
    stretch[0].spot.station <= 150 * unit and stretch[stretch.size - 1].spot.station >= 10 * unit
  })
}

// Drops about half of the sections that may be dropped.
pub fn River.with_drops(self, edit rng: Rng) -> River {
  var river = copy self
  for edit plan in river.plans[1..] {
    plan.is_dropped =
      not plan.is_resurveyed() and plan.tables.trailing.is_empty() and rng.chance(0.5)
  }

  river
}

// Gives about half of the shots twice. A bank may be marked only once, so a repeat has no marks.
pub fn River.with_repeats(self, edit rng: Rng) -> River {
  var river = copy self
  for edit plan in river.plans {
    for edit rows in plan.stretches {
      for at in reverse 0..rows.size {
        if rng.chance(0.5) { rows.insert(at, Row { ..rows[at], marks: "" }) }
      }
    }
  }

  river
}

// The old positions of the sections that aren't dropped.
pub fn River.staying(self) -> List<Int> {
  List.filled_by(@plans.size, at => at).filter(at => not @plans[at].is_dropped)
}

pub fn River.dropped_ids(self) -> Set<Number> {
  ids = List.filled_by(@plans.size, at => at).filter(at => @plans[at].is_dropped)
  Set.of(ids.map(id => Number.of(Exact7(id)) else panic("a river is short")))
}

pub fn River.deck_text(self) -> Text {
  sections = @plans.map(
    plan => plan.tables.leading + plan.outline.header + plan.tables.trailing + plan.outline.ground
  )
  cards("T1 RIVER\n{sections.join("")}EJ\nER").replace("\n", @newline)
}

pub fn Plan.is_copy(self) -> Bool { @outline.ground.is_empty() }

pub fn Plan.is_resurveyed(self) -> Bool { not @stretches.is_empty() }

fn Plan.loses_ground(self) -> Bool { @is_resurveyed() or @is_dropped }

pub fn Plan.named_stations(self) -> List<Int> { @tables.roughness + @tables.bridge }

pub fn River.is_expanded(self, at: Size) -> Bool {
  @plans[at].is_copy() and not @plans[at].loses_ground() and @plans[at - 1].loses_ground()
}

// Whether the section was resurveyed or dropped and had a factor, or copies one like that through
// any chain.
pub fn River.loses_factor(self, at: Size) -> Bool {
  plan = @plans[at]
  if plan.loses_ground() {
    plan.outline.is_stretched
  } else {
    plan.is_copy() and @loses_factor(at - 1)
  }
}

// Returns none if the section wasn't resurveyed.
pub fn Plan.shots(self) -> Shots? {
  if not @is_resurveyed() { return none }
  rows = @listed_rows().map(listed => listed.1)
  Shots {
    stretches: @stretches.map(stretch => stretch.map(row => row.spot)),
    crests: rows.filter(row => row.marks.contains("crest")).map(row => row.spot),
    left_bank: rows.first_where(row => row.marks.contains("left_bank"))?.spot.station,
    right_bank: rows.first_where(row => row.marks.contains("right_bank"))?.spot.station,
  }
}

// The section's rows as the file lists them, each with the number of its stretch.
pub fn Plan.listed_rows(self) -> List<(Int, Row)> {
  var walked = List<(Int, Row)>()
  for name, rows in @stretches {
    // A stretch that's only a wall has no direction of its own, so it's listed from the left.
    is_wall = rows[0].spot.station == rows[rows.size - 1].spot.station
    for row in if @walks_backward and is_wall { rows.reversed() } else { copy rows } {
      walked.push((name, row))
    }
  }

  if @walks_backward { walked.reversed() } else { walked }
}

// Returns none if nothing was resurveyed.
pub fn River.survey_text(self) -> Text? {
  var lines = List<Text>()
  for id, plan in @plans {
    for (name, row) in plan.listed_rows() {
      lines.push("{id},{decimal(row.spot.station)},{decimal(row.measured)},{row.marks},{name}")
    }
  }

  if lines.is_empty() { return none }
  "section,station,elevation,mark,stretch\n{lines.join("\n")}"
}
