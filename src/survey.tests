import ./deck
import ./model { hundredth }
import ./samples { cards, points, survey_file }

fn reason_for(text: Str, delivery: Delivery = Delivery {}) -> Text {
  _ = read(text, delivery) catch e { return e.reason }
  "accepted"
}

fn reason_for_rows(rows: Str) -> Text {
  reason_for("section,station,elevation,mark,stretch\n{rows}")
}

test "rows are gathered by section and stretch, whichever way they were walked" {
  surveys = read("""
    Section, Station, Elevation, Mark, Stretch
    1.0, 90, 9, , east
    1, 80, 12.004, Crest right_bank, east
    2, 5, 5, ,
    1, 80, 7, , east
    1, 0, 9, , west
    , , , ,
    1, 10, 11.996, crest, west
    """)
  expect surveys.keys() == [1, 2]
  expect surveys.get(1) == Survey {
    stretches: [points("0:9 10:11.99"), points("80:7 80:12 90:9")],
    crests: points("80:12 10:11.99"),
    left_bank: none,
    right_bank: 80,
  }
}

test "a point's number and its description are ignored" {
  expect read("Point,section,station,elevation,Description\nA1,1,0,9,crest\nA1,1,5,8,\"TOE, WET\"")
    == read("section,station,elevation\n1,0,9\n1,5,8")
}

test "a file with the wrong columns is refused" {
  expect reason_for("section,station\n1,2") == "the first line has no column called elevation"
  expect reason_for("section,station,elevation,marks\n1,2,3,crest")
    == "the column \"marks\" isn't one of section, station, elevation, mark, stretch, point, description"
  expect reason_for_rows("") == "there are no rows after the first line"
  expect reason_for_rows("1,2")
    == "a row has a different number of cells than the header, on line 2"
}

test "a doubtful row is refused, with its line" {
  expect reason_for_rows("1,2,,,")
    == "line 2: the elevation \"\" isn't a number that a card could hold"
  expect reason_for_rows("1,2,3,top,")
    == "line 2: the mark \"top\" isn't crest, left_bank or right_bank"
  expect reason_for_rows("1,2,3,left_bank,\n1,3,3,left_bank,")
    == "line 3: the section already has a left_bank"
  expect reason_for_rows("1,10,3,,\n1,200,3,,\n1,30,3,,") == "line 4: station 30 is out of order"
  expect reason_for_rows("1,0,3,,a\n1,9,3,,a\n1,9,4,,b")
    == "section 1: two stretches overlap at station 9"
}

// The crew reads to nine places, and the shifted reading is at or just beside a whole hundredth.
test "no shift lifts a crest above a flood that reaches it" (level: u16, shift: i32, nudge: i8) {
  billionths = 100 * (hundredth * (100_000 + Int(level)) - shift) + nudge
  measured = "{billionths / 1_000_000_000}.{(billionths % 1_000_000_000).zero_pad(9)}"
  surveys = read("section,station,elevation,mark\n1,0,{measured},crest", Delivery {
    datum_shift: Exact7.units(shift),
  })

  crest = (surveys.get(1) else panic("it was surveyed")).crests[0].elevation.units
  shifted = billionths + 100 * Int(shift)
  lowest_wet_flood = shifted.ceil_div(100)
  expect crest <= lowest_wet_flood
  expect crest % hundredth == 0 and shifted < 100 * (crest + hundredth)
}

fn parts_of(text: Str, delivery: Delivery = Delivery { split_gap: 50 }) -> List<Points> {
  (read(text, delivery).get(1) else panic("it was surveyed")).stretches
}

test "a stretch is broken only where its shots are more than the gap apart" {
  expect parts_of(survey_file(["0:1 50:2 100.0001:3 100.0001:4 150:5"]))
    == [points("0:1 50:2"), points("100.0001:3 100.0001:4 150:5")]
}

test "each part may be walked its own way, and come in any order" {
  expect parts_of(survey_file(["400:1 400:2 380:3 0:4 10:5 10:6 200:7 200:8"]))
    == [points("0:4 10:5 10:6"), points("200:7 200:8"), points("380:3 400:2 400:1")]
}

test "a gap doesn't excuse a station that's out of order" {
  (shots, reason) = each(
    ("100:1 310:2 150:3", "line 4: station 150 is out of order"),
    ("100:1 160:2 130:3", "line 4: station 130 is out of order"),
    ("0:1 200:2 220:3 210:4", "line 5: station 210 is out of order"),
  )
  expect reason_for(survey_file([shots]), Delivery { split_gap: 50 }) == reason
}

test "another stretch may lie in a gap" {
  text = "section,station,elevation,stretch\n1,0,9,a\n1,200,8,a\n1,100,1,b"
  expect parts_of(text) == [points("0:9"), points("100:1"), points("200:8")]
}

// Section 1 runs east from the origin, so a shot's easting is its station.
fn due_east(split_gap: Distance? = none) -> Delivery {
  original = deck.read(cards("X1 1 2 0 5\nGR 9 0 9 5"))
  corners = lines.read("section,station,northing,easting\n1,0,0,0\n1,100,0,100", original)
  Delivery { chart: Chart { lines: corners, max_distance: 10 }, split_gap }
}

fn by_easting(shots: Str) -> Text {
  rows = shots.words().map(shot => "1,0,{shot.replace(":", ",")}")
  "section,northing,easting,elevation\n{rows.join("\n")}"
}

test "placed shots are sorted, and those at one station go by the first and last rows" {
  (shots, sorted) = each(
    ("0:1 9:2 5.004:3 4.996:4", "0:1 5:3 5:4 9:2"),
    ("9:1 0:2 5:3 5:4", "0:2 5:4 5:3 9:1"),
    ("5:1 9:2 0:3 5:4", "0:3 5:1 5:4 9:2"),
  )
  expect parts_of(by_easting(shots), due_east()) == [points(sorted)]
}

test "placed shots are split by their stations, and each part goes by its own rows" {
  expect parts_of(by_easting("0:1 400:2 10:3 400:4 10:5 380:6"), due_east(50))
    == [points("0:1 10:3 10:5"), points("380:6 400:4 400:2")]
}

test "a placed station is rounded to hundredths, and then to fit a card" {
  expect parts_of(by_easting("100000.149:1"), due_east()) == [points("100000.2:1")]
  expect reason_for(by_easting("-10000000:1"), due_east())
    == "line 2: the shot's station, -10000000, is too long for a card"
}

test "neither form of survey may have the other's columns" {
  both = "section,station,northing,easting,elevation\n1,0,0,0,9"
  expect reason_for(both).starts_with("the column \"northing\" isn't one of")
  expect reason_for(both, due_east()).starts_with("the column \"station\" isn't one of")
  expect reason_for(by_easting("0:9")) == "the first line has no column called station"
  expect reason_for(survey_file(["0:9"]), due_east())
    == "the first line has no column called northing"
}

test "a section may be blank only in a survey by coordinates" {
  expect parts_of(by_easting("0:1") + "\n,0,5,2", due_east()) == [points("0:1 5:2")]
  expect reason_for_rows(",0,9,,")
    == "line 2: the section \"\" isn't a number that a card could hold"
}
