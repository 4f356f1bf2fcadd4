// Where each section lies on the map.
import ./deck { Deck }
import ./layout { station_width }
import ./leg { Corner, Foot, Leg, Position, squared }
import ./number { Distance, Number }
import ./ratio { Ratio }
import ./refusal { refuse, refuse_line }
import ./sheet { Row }

// The legs are in the order of their stations.
pub data Line { legs: List<Leg> }

// Each section's line, by the section's number, and how far from it a shot may be.
pub data Chart { lines: Map<Number, Line>, max_distance: Distance }

pub data Place { section: Number, station: Number }

// Whether any place on the line is within the limit of the shot.
pub spec fn Line.is_near(self, shot: Position, limit: Distance) -> Bool {
  any each in @legs {
    any way: Ratio {
      each.reaches(way) and each.squared_distance(way, shot).is_at_most(squared(limit))
    }
  }
}

// The foot is on the line and within the limit of the shot, and no place on the line is nearer.
pub spec fn Line.has_nearest(self, foot: Foot, shot: Position, limit: Distance) -> Bool {
  @legs.has(foot.leg)
    and foot.leg.reaches(foot.way())
    and foot.shot == shot
    and foot.squared_distance().is_at_most(squared(limit))
    and every each in @legs { is_as_near_as(foot.squared_distance(), each, shot) }
}

// No place on the leg is nearer to the shot than this.
pub spec fn is_as_near_as(distance: Ratio, other: Leg, shot: Position) -> Bool {
  every way: Ratio {
    if other.reaches(way) { distance.is_at_most(other.squared_distance(way, shot)) }
  }
}

// No place on the leg is within the limit of the shot.
spec fn is_beyond(other: Leg, shot: Position, limit: Distance) -> Bool {
  every way: Ratio {
    if other.reaches(way) {
      not other.squared_distance(way, shot).is_at_most(squared(limit))
    }
  }
}

// Reads a CSV file of corners. Returns each section's line, by the section's number.
pub fn read(text: Str, original: Deck) -> Map<Number, Line> {
  ids = Set.of(original.entries.map(entry => entry.id))
  rows = sheet.rows(text, ["section", "station", "northing", "easting"])
  var lines = Map<Number, Line>()
  for id, own in rows.group_by(row => row.exact("section")) {
    if not ids.has(id) {
      refuse_line(own[0].line, "the deck has no section {number.show(id)}")
    }

    if own.size == 1 {
      refuse_line(own[0].line, "section {number.show(id)} has only one row")
    }

    lines[id] = read_line(own)
  }

  lines
}

pub fn read_position(row: Row) -> Position {
  Position { northing: row.coordinate("northing"), easting: row.coordinate("easting") }
}

fn read_line(rows: [Row]) -> Line {
  require rows.size >= 2

  corners =
    rows.map(row => Corner { station: row.rounded("station"), position: read_position(row) })
  for at in 1..corners.size {
    if corners[at].station <= corners[at - 1].station {
      refuse_line(rows[at].line, "the section's stations don't rise")
    }
  }

  for at in 1..corners.size {
    if not leg.is_likely_length(corners[at - 1], corners[at]) {
      refuse_line(
        rows[at].line,
        "the leg's length on the map is under half or over twice its difference in stations",
      )
    }
  }

  last = corners.size - 2
  Line {
    legs: List.filled_by(last + 1, at => {
      Leg { start: corners[at], end: corners[at + 1], runs_back: at == 0, runs_on: at == last }
    }),
  }
}

// The nearest place to a shot, or none if that's beyond the limit. A tie goes to the lowest
// station.
pub fn Line.nearest(self, shot: Position, limit: Distance) -> Foot? {
  claim if result is some(foot) { @has_nearest(foot, shot, limit) }
  claim (result is not none) == @is_near(shot, limit)

  var best: Foot? = none
  for at, each in @legs {
    invariant if best is some(found) {
      @legs.has(found.leg)
        and found.leg.reaches(found.way())
        and found.shot == shot
        and found.squared_distance().is_at_most(squared(limit))
    }

    invariant every done in 0..at {
      if best is some(found) {
        is_as_near_as(found.squared_distance(), @legs[done], shot)
      } else {
        is_beyond(@legs[done], shot, limit)
      }
    }

    foot = each.foot(shot)
    proof ratio.is_total_order()
    if not foot.is_within(limit) { continue }
    if best is some(earlier) and not foot.is_nearer_than(earlier) { continue }
    best = foot
  }

  best
}

// Where a shot belongs in the deck. If it names no section, it belongs to the one line that's near.
pub fn Chart.place(self, named: Number?, shot: Position) -> Place {
  // It's at the nearest place on its section's line, which is within the allowed distance.
  claim if succeeds {
    @lines.get(result.section) is some(line)
      and line.nearest(shot, @max_distance) is some(foot)
      and line.has_nearest(foot, shot, @max_distance)
      and number.round_to_fit(foot.station(), station_width) == result.station
  }

  // That's the section that it names, or else no other line is within that distance.
  claim if succeeds and named is some(id) { result.section == id }
  claim if succeeds and named is none {
    every id, line in @lines {
      id == result.section or not line.is_near(shot, @max_distance)
    }
  }

  section = named else @only_section_near(shot)
  line = @lines.get(section)
    else refuse("the shot is off the line, since section {number.show(section)} has none")
  foot = line.nearest(shot, @max_distance) else refuse(
    "the shot is off the line of section {number.show(section)}, by more than "
      + number.show(@max_distance)
  )

  station = number.round_to_fit(foot.station(), station_width)
    else refuse("the shot's station, {number.show(foot.station())}, is too long for a card")
  Place { section, station }
}

fn Chart.only_section_near(self, shot: Position) -> Number {
  claim if succeeds {
    every id, line in @lines { id == result or not line.is_near(shot, @max_distance) }
  }

  var near = List<Number>()
  for id, line in @lines {
    invariant every done, other in @lines {
      _rest.has(done) or near.has(done) or not other.is_near(shot, @max_distance)
    }

    if line.nearest(shot, @max_distance) is not none { near.push(id) }
  }

  if near is [section] { return section }
  limit = number.show(@max_distance)
  if near.is_empty() {
    refuse("the shot is off the line of every section, by more than {limit}")
  }

  ids = near.map(id => number.show(id)).join(", ")
  refuse("the shot is within {limit} of more than one line, those of sections {ids}")
}
