// Where each section lies on the map.
import ./deck { Deck }
import ./layout { station_width }
import ./leg { Corner, Foot, Leg, Position }
import ./number { Distance, Number }
import ./refusal { refuse, refuse_line }
import ./sheet { Row }

// The legs are in the order of their stations.
pub data Line { legs: List<Leg> }

// Each section's line, by the section's number, and how far from it a shot may be.
pub data Chart { lines: Map<Number, Line>, max_distance: Distance }

pub data Place { section: Number, station: Number }

// Reads a CSV file of corners. Returns each section's line, by the section's number.
pub fn read(text: Str, original: Deck) -> Map<Number, Line> {
  ids = Set.of(original.entries.map(entry => entry.id))
  rows = sheet.rows(text, ["section", "station", "northing", "easting"])
  var lines = Map<Number, Line>()
  for id, own in rows.group_by(row => row.exact("section")) {
    if not ids.has(id) {
      refuse_line(own[0].line, "the deck has no section {number.show(id)}")
    }

    if own.size == 1 {
      refuse_line(own[0].line, "section {number.show(id)} has only one row")
    }

    lines[id] = read_line(own)
  }

  lines
}

pub fn read_position(row: Row) -> Position {
  Position { northing: row.coordinate("northing"), easting: row.coordinate("easting") }
}

fn read_line(rows: [Row]) -> Line {
  corners =
    rows.map(row => Corner { station: row.rounded("station"), position: read_position(row) })
  for at in 1..corners.size {
    if corners[at].station <= corners[at - 1].station {
      refuse_line(rows[at].line, "the section's stations don't rise")
    }
  }

  line = through(corners)
  if line.legs.find_where(each => not each.has_likely_length()) is some(at) {
    refuse_line(
      rows[at + 1].line,
      "the leg's length on the map is under half or over twice its difference in stations",
    )
  }

  line
}

fn through(corners: [Corner]) -> Line {
  require corners.size >= 2

  last = corners.size - 2
  Line {
    legs: List.filled_by(last + 1, at => {
      Leg { start: corners[at], end: corners[at + 1], runs_back: at == 0, runs_on: at == last }
    }),
  }
}

// The nearest place to a shot, or none if that's beyond the limit. A tie goes to the lowest
// station.
pub fn Line.nearest(self, shot: Position, limit: Distance) -> Foot? {
  var best: Foot? = none
  for each in @legs {
    foot = each.foot(shot)
    if not foot.is_within(limit) { continue }
    if best is some(earlier) and not foot.is_nearer_than(earlier) { continue }
    best = foot
  }

  best
}

// Where a shot belongs in the deck. If it names no section, it belongs to the one line that's near.
pub fn Chart.place(self, named: Number?, shot: Position) -> Place {
  section = named else @only_section_near(shot)
  line = @lines.get(section)
    else refuse("the shot is off the line, since section {number.show(section)} has none")
  foot = line.nearest(shot, @max_distance) else refuse(
    "the shot is off the line of section {number.show(section)}, by more than "
      + number.show(@max_distance)
  )

  station = number.round_to_fit(foot.station(), station_width)
    else refuse("the shot's station, {number.show(foot.station())}, is too long for a card")
  Place { section, station }
}

fn Chart.only_section_near(self, shot: Position) -> Number {
  var near = List<Number>()
  for id, line in @lines {
    if line.nearest(shot, @max_distance) is not none { near.push(id) }
  }

  if near is [section] { return section }
  limit = number.show(@max_distance)
  if near.is_empty() {
    refuse("the shot is off the line of every section, by more than {limit}")
  }

  ids = near.map(id => number.show(id)).join(", ")
  refuse("the shot is within {limit} of more than one line, those of sections {ids}")
}
