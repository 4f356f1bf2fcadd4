// Reads the new survey, which has a row for each point.
import ./ground { Point, Points }
import ./number { Number }
import ./refusal { refuse, refuse_line }
import ./sheet { Row }

// What was surveyed in one section. A stretch is an unbroken line of ground, such as one levee.
// The stretches run from left to right, as their points do, and don't overlap.
pub data Survey {
  stretches: List<Points> = [],
  crests: List<Point> = [],
  left_bank: Number? = none,
  right_bank: Number? = none,
}

type Mark = crest | left_bank | right_bank

// Returns each section's survey, by the section's number.
pub fn read(text: Str) -> Map<Number, Survey> {
  var rows_by_section = Map<Number, List<Row>>()
  for row in sheet.rows(text, ["section", "station", "elevation"], ["mark", "stretch"]) {
    rows_by_section.get_or_insert(row.exact("section"), []).push(row)
  }

  var surveys = Map<Number, Survey>()
  for id, rows in rows_by_section { surveys[id] = read_section(id, rows) }
  surveys
}

fn read_section(id: Number, rows: [Row]) -> Survey {
  var found = Survey {}, rows_by_stretch = Map<Text, List<Row>>()
  for row in rows {
    rows_by_stretch.get_or_insert(row.text("stretch"), []).push(row)
    for word in row.text("mark").words() { found.add_mark(word, row) }
  }

  for _, stretch_rows in rows_by_stretch { found.stretches.push(read_stretch(stretch_rows)) }
  found.stretches.sort_by(stretch => stretch[0].station)
  for at in 1..found.stretches.size {
    start = found.stretches[at][0].station
    if found.stretches[at - 1].any(point => point.station >= start) {
      refuse("section {number.show(id)}: two stretches overlap at station {number.show(start)}")
    }
  }

  found
}

fn read_point(row: Row) -> Point {
  Point { station: row.rounded("station"), elevation: row.rounded_down("elevation") }
}

// A crew may walk a stretch either way. The points aren't sorted, which would turn a mistyped
// station into a spike in the ground.
fn read_stretch(rows: [Row]) -> Points {
  require rows.size > 0

  points = rows.map(read_point)
  is_backward = points[points.size - 1].station < points[0].station
  for at in 1..points.size {
    step = points[at].station - points[at - 1].station
    if step != 0 and (step < 0) != is_backward {
      refuse_line(rows[at].line, "station {number.show(points[at].station)} is out of order")
    }
  }

  if is_backward { points.reversed() } else { points }
}

fn Survey.add_mark(edit self, word: Str, row: Row) {
  mark = Mark.from_name(word.lower_ascii())
    else refuse_line(row.line, "the mark \"{word}\" isn't crest, left_bank or right_bank")
  point = read_point(row)
  earlier = match mark {
    :crest => {
      @crests.push(point)
      none
    }
    :left_bank => replace(edit @left_bank, point.station)
    :right_bank => replace(edit @right_bank, point.station)
  }

  if earlier is not none {
    refuse_line(row.line, "the section already has a {mark.name}")
  }
}
