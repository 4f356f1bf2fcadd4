// Checks a generated river's survey in each of the ways that a crew might deliver it.
import random { Rng }
import ./deck { Deck }
import ./flood
import ./lines
import ./model { Slice, decimal, unit }
import ./number { Number }
import ./report
import ./revision
import ./rivers { River, Row }
import ./survey { Survey }

test "however the crew delivers it, a survey gives what it would if it were worked out by hand" (
  seed: u64,
) {
  var rng = random.new(seed)
  for river in rivers.draw(seed) { check_deliveries(edit rng, river) }
}

fn check_deliveries(edit rng: Rng, river: River) {
  (gap, shift) = (rng.between(1, 50), rng.between(-5 * unit, 5 * unit))
  all = parts(river, gap * unit)
  before = model.read(river.deck_text())
  if all.is_empty() or not before.all(slice => slice.has_sound_banks()) { return }
  original = deck.read(river.deck_text())
  expected = outcome(original, survey.read(by_hand(all)))

  delivery = survey.Delivery {
    split_gap: number.Exact7(gap),
    datum_shift: number.Exact7.units(shift),
  }

  chart = lines.Chart { lines: lines.read(corners(river), original), max_distance: 10 }
  for surveys in [
    survey.read(by_station(edit rng, all, shift), delivery),
    survey.read(by_coordinates(edit rng, all, shift), survey.Delivery { ..delivery, chart }),
  ] {
    expect outcome(original, surveys) == expected
    expect report.list_joins(original, surveys)
        .lines()[1..]
        .map(line => line.words().list().join(" "))
      == all.map(part => expected_joins(part, before[part.section].rounded()))
  }
}

// The new deck and the rows about its crests, or none if it's refused. The rows are sorted, since
// two that are marked at one station come in the file's order.
fn outcome(original: Deck, surveys: Map<Number, Survey>) -> (List<u8>, List<Text>)? {
  heights = flood.Heights { by_section: Map(), everywhere: 100 }
  made = revision.revise(original, surveys, heights, 20, 3) catch _ { return none }
  (made.updated.contents, report.list_crests(made.findings).lines().map(line => "{line}").sorted())
}

fn expected_joins(part: Part, before: Slice) -> Text {
  spots = part.rows.map(row => row.spot)
  (from, to) = (spots[0].station, spots[spots.size - 1].station)
  (left, right) = (model.step(before, spots, from), model.step(before, spots, to))
  steps = [left, right][..].map(height => height.map(value => decimal(value)) else "none")
  "{part.section} {decimal(from)} {decimal(to)} {spots.size} {steps.join(" ")}"
}

// One part of a stretch, from left to right. `name` is the whole stretch's.
data Part { section: Int, name: Int, rows: List<Row> }

// The river's stretches, broken wherever a step is more than `gap`.
fn parts(river: River, gap: Int) -> List<Part> {
  var found = List<Part>()
  for section, plan in river.plans {
    for name, rows in plan.stretches {
      for at, row in rows {
        if at == 0 or row.spot.station - rows[at - 1].spot.station > gap {
          found.push(Part { section, name, rows: [] })
        }

        found[found.size - 1].rows.push(row)
      }
    }
  }

  found
}

// As it would be worked out by hand: by station, on the deck's datum, with a name for each part.
fn by_hand(all: [Part]) -> Text {
  var text = "section,station,elevation,mark,stretch"
  for at, part in all {
    for row in part.rows {
      text.add(
        "\n{part.section},{decimal(row.spot.station)},{decimal(row.measured)},{row.marks},{at}"
      )
    }
  }

  text
}

// By station, with the parts in any order and walked either way. It needs `shift` to be added.
fn by_station(edit rng: Rng, take all: List<Part>, shift: Int) -> Text {
  var text = "section,station,elevation,mark,stretch"
  rng.shuffle(edit all)
  for part in all {
    is_wall = part.rows[0].spot.station == part.rows[part.rows.size - 1].spot.station
    for row in if not is_wall and rng.chance(0.5) { part.rows.reversed() } else { copy part.rows } {
      text.add("\n{part.section},{decimal(row.spot.station)},{rest_of_row(part, row, shift)}")
    }
  }

  text
}

fn rest_of_row(part: Part, row: Row, shift: Int) -> Text {
  "{decimal(row.measured - shift)},{row.marks},{part.name}"
}

// The sections' lines run at a slant, side by side and 100 apart.
fn coordinates(section: Int, station: Int, aside: Int) -> Text {
  across = unit * (100 * section + aside)
  northing = 2_010_000 * unit + (3 * station + 4 * across) / 5
  easting = 6_700_000 * unit + (4 * station - 3 * across) / 5
  "{decimal(northing)},{decimal(easting)}"
}

fn corners(river: River) -> Text {
  var text = "section,station,northing,easting"
  for station in [40, 70, 100] {
    for section in 0..river.plans.size {
      text.add("\n{section},{station},{coordinates(section, unit * station, 0)}")
    }
  }

  text
}

// By coordinates, up to 10 from the line, in no order and with some sections left blank.
fn by_coordinates(edit rng: Rng, all: [Part], shift: Int) -> Text {
  var rows = List<(Int, Text)>(), turns = Map<Int, Int>()
  for part in all {
    for row in part.rows { turns[row.spot.station] = rng.below(1 << 60) }
  }

  for part in all {
    walked = part.rows.sorted_by(row => turns.get(row.spot.station) else panic("it has a turn"))
    is_backward = walked[walked.size - 1].spot.station < walked[0].spot.station
    for row in if is_backward { part.rows.reversed() } else { copy part.rows } {
      section = if rng.chance(0.5) { "{part.section}" } else { "" }
      position = coordinates(part.section, row.spot.station, rng.between(-10, 10))
      turn = turns.get(row.spot.station) else panic("it has a turn")
      rows.push((turn, "\n{section},{position},{rest_of_row(part, row, shift)}"))
    }
  }

  "section,northing,easting,elevation,mark,stretch"
    + rows.sorted_by(row => row.0).map(row => row.1).join("")
}
