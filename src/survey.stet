// Reads the new survey, which has a row for each point.
import ./ground { Point, Points }
import ./lines { Chart, Place }
import ./number { Distance, Exact7, Number }
import ./refusal { Refusal, refuse, refuse_line }
import ./sheet { Row }

// What was surveyed in one section. A stretch is an unbroken line of ground, such as one levee.
pub type Survey {
  pub readonly stretches: List<Points>,
  pub readonly crests: List<Point>,
  pub readonly left_bank: Number?,
  pub readonly right_bank: Number?,
}
  // Each stretch lies between its own ends, and wholly to the left of the next.
  claim every stretch in @stretches { is_between_its_ends(stretch) }
  claim every later in 0..@stretches.size {
    every earlier in 0..later { end_of(@stretches[earlier]) < start_of(@stretches[later]) }
  }

  // Each crest is one of the surveyed points.
  claim every crest in @crests {
    any stretch in @stretches { stretch.has(crest) }
  }

pub spec fn start_of(stretch: Points) -> Number { stretch[0].station }

pub spec fn end_of(stretch: Points) -> Number { stretch[stretch.size - 1].station }

pub spec fn is_between_its_ends(stretch: Points) -> Bool {
  every point in stretch { start_of(stretch) <= point.station <= end_of(stretch) }
}

pub spec fn Survey.has(self, point: Point) -> Bool {
  any stretch in @stretches { stretch.has(point) }
}

pub fn Survey.shots(self) -> List<Point> { @stretches.flat_map(stretch => stretch[..]) }

// How the crew's file is to be taken. With a chart, it has coordinates in place of stations.
pub data Delivery { chart: Chart? = none, split_gap: Distance? = none, datum_shift: Exact7 = 0 }

type Mark = crest | left_bank | right_bank

// The last two are the crew's own, and are ignored.
const optional_columns: List<Text> = ["mark", "stretch", "point", "description"]

// One row of the file.
data Shot { line: Size, section: Number, point: Point, stretch: Text, marks: List<Mark> }

// Returns each section's survey, by the section's number.
pub fn read(text: Str, delivery: Delivery = Delivery {}) -> Map<Number, Survey> {
  // No row is left out of its section's survey, and nor is a crest's mark.
  claim if succeeds {
    read_rows(text, delivery) returns rows and every row in rows {
      read_shot(row, delivery) returns shot and is_kept(shot, result)
    }
  }

  all_shots = read_rows(text, delivery).map(row => read_shot(row, delivery))
  gather_sections(all_shots, delivery)
}

spec fn is_kept(shot: Shot, surveys: Map<Number, Survey>) -> Bool {
  surveys.get(shot.section) is some(surveyed)
    and surveyed.has(shot.point)
    and (not shot.marks.has(:crest) or surveyed.crests.has(shot.point))
}

fn read_rows(text: Str, delivery: Delivery) -> List<Row> {
  if delivery.chart is none {
    sheet.rows(text, ["section", "station", "elevation"], optional_columns)
  } else {
    sheet.rows(text, ["northing", "easting", "elevation"], ["section"] + optional_columns)
  }
}

fn read_shot(row: Row, delivery: Delivery) -> Shot {
  // It's where it was placed, and no higher than the crew's reading on the deck's datum.
  claim if succeeds {
    read_place(row, delivery) == Place { section: result.section, station: result.point.station }
  }

  claim if succeeds {
    number.read_measured(row.text("elevation")) is some(measured)
      and -0.01 < result.point.elevation - measured - delivery.datum_shift <= 0
  }

  marks = row.text("mark").words().map(word => {
    Mark.from_name(word.lower_ascii())
      else refuse_line(row.line, "the mark \"{word}\" isn't crest, left_bank or right_bank")
  })

  Place { section, station } = read_place(row, delivery)
  point = Point { station, elevation: row.rounded_down("elevation", delivery.datum_shift) }
  Shot { line: row.line, section, point, stretch: row.text("stretch"), marks }
}

fn read_place(row: Row, delivery: Delivery) -> Place {
  claim if succeeds and delivery.chart is some(given) {
    given.place(named_section(row), lines.read_position(row)) == result
  }

  chart = delivery.chart
    else return Place { section: row.exact("section"), station: row.rounded("station") }
  (named, position) = (named_section(row), lines.read_position(row))
  chart.place(named, position) catch Refusal(e) { refuse_line(row.line, e.reason) }
}

fn named_section(row: Row) -> Number? {
  if row.text("section").is_empty() { none } else { row.exact("section") }
}

fn gather_sections(all_shots: [Shot], delivery: Delivery) -> Map<Number, Survey> {
  claim if succeeds {
    every shot in all_shots { is_kept(shot, result) }
  }

  var surveys = Map<Number, Survey>()
  by_section = all_shots.group_by(shot => shot.section)
  for id, shots in by_section {
    invariant every shot in all_shots { _rest.has(shot.section) or is_kept(shot, surveys) }

    surveys[id] = gather(id, shots, delivery)
  }

  surveys
}

fn gather(id: Number, shots: [Shot], delivery: Delivery) -> Survey {
  // No row is lost, and nor is any mark.
  claim if succeeds {
    every shot in shots { result.has(shot.point) }
  }

  claim if succeeds {
    every shot in shots {
      (not shot.marks.has(:crest) or result.crests.has(shot.point))
        and (not shot.marks.has(:left_bank) or result.left_bank == shot.point.station)
        and (not shot.marks.has(:right_bank) or result.right_bank == shot.point.station)
    }
  }

  Survey {
    stretches: gather_stretches(id, shots, delivery),
    crests: shots.filter(shot => shot.marks.has(:crest)).map(shot => shot.point),
    left_bank: marked_station(shots, :left_bank),
    right_bank: marked_station(shots, :right_bank),
  }
}

fn gather_stretches(id: Number, shots: [Shot], delivery: Delivery) -> List<Points> {
  claim if succeeds {
    every stretch in result { is_between_its_ends(stretch) }
  }

  claim if succeeds {
    every later in 0..result.size {
      every earlier in 0..later { end_of(result[earlier]) < start_of(result[later]) }
    }
  }

  claim if succeeds {
    every shot in shots {
      any stretch in result { stretch.has(shot.point) }
    }
  }

  var stretches = List<Points>()
  by_name = shots.group_by(shot => shot.stretch)
  for _, group in by_name {
    invariant every shot in shots {
      _rest.has(shot.stretch) or any stretch in stretches { stretch.has(shot.point) }
    }

    stretches.append(read_parts(group, delivery))
  }

  stretches.sort_by(stretch => stretch[0].station)
  for at in 1..stretches.size {
    (previous, start) = (stretches[at - 1], stretches[at][0].station)
    if previous[previous.size - 1].station >= start {
      refuse("section {number.show(id)}: two stretches overlap at station {number.show(start)}")
    }
  }

  stretches
}

// The stretches that the shots of one name make.
fn read_parts(shots: [Shot], delivery: Delivery) -> List<Points> {
  require shots.size > 0
  claim if succeeds {
    every stretch in result { is_between_its_ends(stretch) }
  }

  claim if succeeds {
    every shot in shots {
      any stretch in result { stretch.has(shot.point) }
    }
  }

  parts = if delivery.split_gap is some(gap) { split(shots, gap) } else { [copy shots] }
  if delivery.chart is not none { return parts.map(part => sort_stretch(part)) }
  check_parts_are_not_mixed(shots, parts)
  parts.map(part => read_stretch(part))
}

// Breaks the shots wherever two that are neighbors on the ground are more than `gap` apart. The
// parts are in the order of their first rows, and each keeps the file's order.
fn split(shots: [Shot], gap: Distance) -> List<List<Shot>> {
  stations = shots.map(shot => shot.point.station).sorted()
  var starts = List<Number>()
  for at in 1..stations.size {
    if stations[at] - stations[at - 1] > gap { starts.push(stations[at]) }
  }

  shots.group_by(shot => starts.partition_point(start => start <= shot.point.station)).values()
}

// A mistyped station would otherwise become a part of its own, and so a spike in the ground.
fn check_parts_are_not_mixed(shots: [Shot], parts: [List<Shot>]) {
  var at = 0
  for part in parts {
    for shot in part {
      if shot.line != shots[at].line { shot.reject_order() }
      at += 1
    }
  }
}

fn Shot.reject_order(self) -> never {
  refuse_line(@line, "station {number.show(@point.station)} is out of order")
}

// A crew may walk a stretch either way. The points aren't sorted, which would turn a mistyped
// station into a spike in the ground.
fn read_stretch(shots: [Shot]) -> Points {
  require shots.size > 0
  claim if succeeds { is_between_its_ends(result) }
  claim if succeeds {
    every shot in shots { result.has(shot.point) }
  }

  points = shots.map(shot => shot.point)
  is_backward = points[points.size - 1].station < points[0].station
  for at in 1..points.size {
    step = points[at].station - points[at - 1].station
    if step != 0 and (step < 0) != is_backward { shots[at].reject_order() }
  }

  if is_backward { points.reversed() } else { points }
}

// Shots by coordinates come in no order. Only those at one station, as on a wall, go by the way
// that the crew walked.
fn sort_stretch(shots: [Shot]) -> Points {
  require shots.size > 0
  claim is_between_its_ends(result)
  claim every shot in shots { result.has(shot.point) }

  var points = shots.map(shot => shot.point)
  if points[points.size - 1].station < points[0].station { points.reverse() }
  points.sorted_by(point => point.station)
}

fn marked_station(shots: [Shot], bank: Mark) -> Number? {
  claim if succeeds {
    every shot in shots {
      if shot.marks.has(bank) { result == shot.point.station }
    }
  }

  var station: Number? = none
  for shot in shots {
    if not shot.marks.has(bank) { continue }
    if station is not none {
      refuse_line(shot.line, "the section already has a {bank.name}")
    }

    station = shot.point.station
  }

  station
}
