// A generated river's survey, written in the ways that a crew might deliver it.
import random { Rng }
import ./model { decimal, unit }
import ./rivers { River, Row }

// One part of a stretch, from left to right. `name` is the whole stretch's.
pub data Part { section: Int, name: Int, rows: List<Row> }

// The river's stretches, broken wherever a step is more than `gap`.
pub fn parts(river: River, gap: Int) -> List<Part> {
  var found = List<Part>()
  for section, plan in river.plans {
    for name, rows in plan.stretches {
      for at, row in rows {
        if at == 0 or row.spot.station - rows[at - 1].spot.station > gap {
          found.push(Part { section, name, rows: [] })
        }

        found[found.size - 1].rows.push(row)
      }
    }
  }

  found
}

// As it would be worked out by hand: by station, on the deck's datum, with a name for each part.
pub fn by_hand(all: [Part]) -> Text {
  var text = "section,station,elevation,mark,stretch"
  for at, part in all {
    for row in part.rows {
      text.add(
        "\n{part.section},{decimal(row.spot.station)},{decimal(row.measured)},{row.marks},{at}"
      )
    }
  }

  text
}

// By station, with the parts in any order and walked either way. It needs `shift` to be added.
pub fn by_station(edit rng: Rng, take all: List<Part>, shift: Int) -> Text {
  var text = "section,station,elevation,mark,stretch"
  rng.shuffle(edit all)
  for part in all {
    is_wall = part.rows[0].spot.station == part.rows[part.rows.size - 1].spot.station
    for row in if not is_wall and rng.chance(0.5) { part.rows.reversed() } else { copy part.rows } {
      text.add("\n{part.section},{decimal(row.spot.station)},{rest_of_row(part, row, shift)}")
    }
  }

  text
}

fn rest_of_row(part: Part, row: Row, shift: Int) -> Text {
  "{decimal(row.measured - shift)},{row.marks},{part.name}"
}

// The sections' lines run at a slant, side by side and 100 apart.
fn coordinates(section: Int, station: Int, aside: Int) -> Text {
  across = unit * (100 * section + aside)
  northing = 2_010_000 * unit + (3 * station + 4 * across) / 5
  easting = 6_700_000 * unit + (4 * station - 3 * across) / 5
  "{decimal(northing)},{decimal(easting)}"
}

pub fn corners(river: River) -> Text {
  var text = "section,station,northing,easting"
  for station in [40, 70, 100] {
    for section in 0..river.plans.size {
      text.add("\n{section},{station},{coordinates(section, unit * station, 0)}")
    }
  }

  text
}

// By coordinates, up to 10 from the line, in no order and with some sections left blank.
pub fn by_coordinates(edit rng: Rng, all: [Part], shift: Int) -> Text {
  var lines = List<(Int, Text)>(), turns = Map<Int, Int>()
  for part in all {
    for row in part.rows { turns[row.spot.station] = rng.below(1 << 60) }
  }

  for part in all {
    walked = part.rows.sorted_by(row => turns.get(row.spot.station) else panic("it has a turn"))
    is_backward = walked[walked.size - 1].spot.station < walked[0].spot.station
    for row in if is_backward { part.rows.reversed() } else { copy part.rows } {
      section = if rng.chance(0.5) { "{part.section}" } else { "" }
      position = coordinates(part.section, row.spot.station, rng.between(-10, 10))
      turn = turns.get(row.spot.station) else panic("it has a turn")
      lines.push((turn, "\n{section},{position},{rest_of_row(part, row, shift)}"))
    }
  }

  "section,northing,easting,elevation,mark,stretch"
    + lines.sorted_by(line => line.0).map(line => line.1).join("")
}
