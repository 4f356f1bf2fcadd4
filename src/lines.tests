import random { Rng }
import ./map_model { Bend, Peg }
import ./number { Coordinate, Exact7 }
import ./samples { cards }

fn read_rows(rows: Str) -> Map<Number, Line> {
  read("section,station,northing,easting\n{rows}", deck.read(cards("X1 1 2 0 5\nGR 9 0 9 5\nX1 2")))
}

fn reason_for(rows: Str) -> Text {
  _ = read_rows(rows) catch e { return e.reason }
  "accepted"
}

// Section 1 goes east for 100, north for 20, and then back west.
const hairpin = "1,0,0,0\n1,100,0,100\n2,0,0,0\n1,120,20,100\n2,9,0,9\n1,220,20,0"

fn station_on_hairpin(northing: Coordinate, easting: Coordinate) -> Exact7? {
  line = read_rows(hairpin).get(1) else panic("it has a line")
  line.nearest(Position { northing, easting }, 10).map(foot => foot.station())
}

test "a shot goes to the nearest leg, and on a tie to the lowest station" {
  expect station_on_hairpin(10.001, 50) == 170
  expect station_on_hairpin(10, 50) == 50
  expect station_on_hairpin(5, 95) == 95
  expect station_on_hairpin(5, 95.001) == 105
}

test "only the outer ends run on" {
  expect station_on_hairpin(1, -500) == -500 and station_on_hairpin(19, -500) == 720
  expect station_on_hairpin(-6, 108) == 100 and station_on_hairpin(26, 108) == 120
  expect station_on_hairpin(0, 110.001) is none and station_on_hairpin(30.001, 100) is none
}

test "a doubtful line is refused, with its row" {
  expect reason_for("1,0,0,0\n1,9,0,9\n3,0,0,0\n3,9,0,9") == "line 4: the deck has no section 3"
  expect reason_for("1,0,0,0\n2,0,0,0\n1,9,0,9") == "line 3: section 2 has only one row"
  expect reason_for("1,0,0,0\n1,9,0,9\n1,{each(9, 8)},0,18")
    == "line 4: the section's stations don't rise"
  expect reason_for("1,0,0,0\n1,10,0,10\n1,20,0,{each("10", "14.999", "30.001")}")
    == "line 4: the leg's length on the map is under half or over twice its difference in stations"
  expect reason_for("1,0,0,0\n1,10,0,{each(5, 20)}") == "accepted"
  expect reason_for("1,0,0,0\n1,9,100000000,9")
    == "line 3: the northing \"100000000\" isn't a number of up to eight whole digits"
}

fn draw_peg(edit rng: Rng, reach: Int) -> Peg {
  Peg { north: rng.between(-reach, reach), east: rng.between(-reach, reach) }
}

// A line that may cross itself, or double back along itself.
fn draw_bends(edit rng: Rng) -> List<Bend> {
  var bends: List<Bend> = [Bend { station: rng.between(-20, 20), peg: draw_peg(edit rng, 4) }]
  count = rng.between(2, 5)
  while bends.size < count {
    (last, peg, span) = (bends[bends.size - 1], draw_peg(edit rng, 4), rng.between(1, 20))
    squared = map_model.squared_distance(last.peg, peg)
    if span * span <= 4 * squared and squared <= 4 * span * span {
      bends.push(Bend { station: last.station + span, peg })
    }
  }

  bends
}

test "shots are placed as the model places them, wherever the map's origin is" (seed: u64) {
  var rng = random.new(seed)
  (north, east) = (rng.between(-99_999_000, 99_999_000), rng.between(-99_999_000, 99_999_000))
  both = [draw_bends(edit rng), draw_bends(edit rng)]
  var rows = List<Text>()
  for at, bends in both {
    for bend in bends {
      rows.push("{at + 1},{bend.station},{north + bend.peg.north},{east + bend.peg.east}")
    }
  }

  limit = rng.between(1, 5)
  chart = Chart { lines: read_rows(rows.join("\n")), max_distance: Exact7(limit) }
  for _ in 0..100 {
    peg = draw_peg(edit rng, 8)
    named = if rng.chance(0.5) { rng.between(1, 2) } else { none }
    var near = List<Place>()
    for at, bends in both {
      best = map_model.nearest(bends, peg)
      if best.is_within(limit) and (named is none or named == at + 1) {
        near.push(Place {
          section: Exact7(at + 1),
          station: Exact7.units(100_000 * best.hundredths()),
        })
      }
    }

    shot = Position {
      northing: number.Thousandths(north + peg.north),
      easting: number.Thousandths(east + peg.east),
    }

    placed = chart.place(named.map(id => Number(Exact7(id))), shot) catch e {
      expect near.size != 1
      expect e.reason.contains(if near.is_empty() { "off the line" } else { "more than one line" })
      continue
    }

    expect near == [placed]
  }
}
