import random
import ./samples { cards, terrain }

fn rewritten(text: Str, fates: [Fate]) -> Text {
  rewrite(deck.read(text), fates).contents.utf8_lossy()
}

fn new_ground() -> Fate {
  :resurveyed(terrain("0:12 4:9 10:1 15:1.5 20:9 30:12.25", 4, 20))
}

test "a resurveyed section and its copy are restated, and no other column changes" {
  before = cards("""
    T1 TITLE
    X1 1.00 3 0.0 20.0 500 500 500 1.1 2.0 1
    X3 10
    GR 9 0 2 10 9 20
    NC .04
    X1 2.00 0 _ _ 400 400 400 _ .50
    X3 10
    NC .05
    X1 3.00 0 _ _ 300 300 300 _ .50
    EJ
    """)
  expect rewritten(before, [new_ground(), :kept, :kept]) == cards("""
    T1 TITLE
    X1 1.00 6 4 20.0 500 500 500 0 0 1
    X3 10
    GR 12 0 9 4 1 10 1.5 15 9 20
    GR 12.25 30
    NC .04
    X1 2.00 3 _ 22 400 400 400 _ .50
    X3 10
    GR 11 0 4 11 11 22
    NC .05
    X1 3.00 0 _ _ 300 300 300 _ .50
    EJ
    """)
  expect rewritten(before, [:kept, :kept, :kept]) == before
}

test "new cards take the deck's line ending, even after a last line that has none" {
  expect rewritten("X1     1       1\r\nGR     9\r\nX1     2", [
    :resurveyed(terrain("0:8", 0, 0)),
    :kept,
  ]) == cards("X1 1 1\nGR 8 0\nX1 2 1\nGR 9 0").replace("\n", "\r\n")
}

test "elevations too wide for the first field are written from a datum, and not rounded" {
  before = cards("X1 1 2 0 5 _ _ _ _ .25\nGR 5280 0 5271 5\nX1 2 0 _ _ _ _ _ _ 1")
  expect rewritten(before, [:resurveyed(terrain("0:5281.75 5:5270.5", 0, 5)), :kept]) == cards("""
    X1 1 2 0 5 _ _ _ _ 5270
    GR 11.75 0 0.5 5
    X1 2 2 _ 5 _ _ _ _ 5272
    GR 9.25 0 0.25 5
    """)
}

test "a copy whose stations are too long is written with the factor that it inherited" {
  before = cards("X1 1 2 0 0 _ _ _ 1.125\nGR 9 0 9 123.45\nX1 2")
  expect rewritten(before, [new_ground(), :kept])
    .ends_with(cards("X1 2 2 _ _ _ _ _ 1.125\nGR 9 0 9 123.45"))
}

test "a copy that no factor can state exactly is refused" {
  before = cards("X1 1 3 0 0 _ _ _ .999983\nGR 9 0 1 123.4567 9 987.6543\nX1 2 0 _ _ _ _ _ .999979")
  expect rewritten(before, [new_ground(), :kept]) fails Refusal {
    reason: "section 2 can't be written exactly: 123.4546012 doesn't fit a field of 8 columns",
  }
}

// Resurveys every section but the last, and expects that one to be written with its old shape.
fn check_last_is_kept(text: Str) {
  before = deck.read(cards(text)).reach.shapes
  fates = List.filled_by(before.size, at => if at < before.size - 1 { new_ground() } else { :kept })
  expect deck.read(rewritten(cards(text), fates)).reach.shapes.last() == before.last()
}

fn decimal(digits: Int, places: Int) -> Text {
  number.show(number.Exact7.units(digits * 10.pow(7 - places))).trim_prefix("0")
}

test "a copy of a stretched section can always be expanded" (seed: u64) {
  var rng = random.new(seed)
  (first, places) = (each(-500, 1, 10000), rng.between(1, 7))
  stations = List.filled_by(3, _ => 100 * first + rng.between(1, 49999)).sorted()
  [a, b, c] = stations.map(station => decimal(station, 2)) else panic("there are three")
  factor = decimal(rng.between(1, 9_999_999) % 10.pow(places) + 1, places)
  check_last_is_kept("X1 1 4 {a} {b} _ _ _ {factor}\nGR 9 {first} 8 {a} 1 {b} 9 {c}\nX1 2\nX1 3")
}

// The deck is made from an answer: whole stations times `part`, and a factor of `p` times `q`.
test "a copy is expanded if some factor is exact, even one that the deck doesn't have" (seed: u64) {
  var rng = random.new(seed)
  (p, q, part) = (rng.between(11, 999), rng.between(11, 9999), rng.between(11, 99))
  (a, b) = (rng.between(1, 400), rng.between(401, 999))
  factors = [decimal(p * part, 5), decimal(q, 3)]
  (first, second) = each((factors[0], factors[1]), (factors[1], factors[0]))
  check_last_is_kept("""
    X1 1 3 10000 {10000 + b} _ _ _ {first}
    GR 9 10000 1 {10000 + a} 9 {10000 + b}
    X1 2 0 _ _ _ _ _ {second}
    X1 3
    """)
}

test "a copy with a bank of its own is expanded, though its factor doesn't divide that" {
  check_last_is_kept("X1 1 2 10000 10370.3 _ _ _ .93\nGR 9 10000 9 10370.3\nX1 2 0 10190")
}

test "a copy is expanded if a factor is exact for its stations as they were worked out" {
  check_last_is_kept("""
    X1 1 3 100 480 _ _ _ .9333333
    GR 9 0 9 100 9 480
    X1 2 0 _ _ _ _ _ .9333333
    X1 3 0 _ _ _ _ _ .9333333
    X1 4
    """)
}

test "a copy whose first station is too long is refused, since no factor moves that" {
  before = cards("X1 1 1 -1e-7 -1e-7\nGR 9 -1e-7\nX1 2")
  expect rewritten(before, [new_ground(), :kept]) fails Refusal { .. }
}

const first_section = "X1 1 2 0 5\nGR 9 0 8 5"

test "a dropped section's X1 and GR cards go, and its others stay where they are" {
  before = cards("""
    {first_section}
    NC .04
    X1 2 6 0 5
    C_ pit
    gr 9 0 8 1 7 2 7 3 8 4
    GR 9 5
    NC .05
    X1 3 1
    GR 7 0
    X1 4
    EJ
    ER
    X1 4
    """)
  expect rewritten(before, [:kept, :dropped, :kept, :dropped])
    == cards("{first_section}\nNC .04\nC_ pit\nNC .05\nX1 3 1\nGR 7 0\nEJ\nER\nX1 4")
}

test "the first copy of a dropped section is expanded, with all that it inherited" {
  before = cards("""
    {first_section}
    X1 2 2 0 10
    GR 7 0 6 10
    X1 3 0 4 _ _ _ _ 2 .5
    X1 4 0 _ _ _ _ _ _ .25
    X1 5
    """)
  expect rewritten(before, [:kept, :dropped, :dropped, :kept, :kept])
    == cards("{first_section}\nX1 4 2 8 20 _ _ _ _ .25\nGR 7.5 0 6.5 20\nX1 5")
}

test "a dropped copy of a resurveyed section isn't expanded, but the copy after it is" {
  before = deck.read(cards("{first_section}\nX1 2\nX1 3"))
  made = rewrite(before, [new_ground(), :dropped, :kept])
  expect made.expanded == [2]
  expect made.contents.utf8_lossy().ends_with(cards("GR 12.25 30\nX1 3 2 _ 5\nGR 9 0 8 5"))
}

// Gives each of `lengths` to a section after the first, and drops all of those but the last.
// Returns that one's header.
fn header_after_drops(lengths: [Text]) -> Text {
  sections = List.filled_by(lengths.size, at => "\nX1 {at + 2} 1 _ _ {lengths[at]}\nGR 9 0")
  fates =
    List.filled_by(lengths.size + 1, at => if 0 < at < lengths.size { Fate.dropped } else { :kept })
  rewritten(cards(first_section + sections.join("")), fates).lines()[2] + "\n"
}

test "reach lengths are added exactly, field by field, and other columns stay" {
  expect header_after_drops([".1 20 _", ".2 _ 1e2", "1234.567 500.0 7 1.0 .50 1"])
    == cards("X1 4 1 _ _ 1234.867 520 107 1.0 .50 1")
  expect header_after_drops(["450.5 _ 560", ""]) == cards("X1 3 1 _ _ 450.5 _ 560")
  expect header_after_drops(["0 _ 0", "500.0 500.0"]) == cards("X1 3 1 _ _ 500.0 500.0")
}

test "only the whole sum has to fit its field" {
  expect header_after_drops(["1000 99999999", ".0005 1", ".9995 -2"])
    == cards("X1 4 1 _ _ 1001 99999998")
}

test "a sum that doesn't fit its field is refused, and never rounded" {
  (dropped, own, reason) = each(
    ("999.9999", "500", "1499.9999 doesn't fit a field of 8 columns"),
    ("_ _ 99999999", "_ _ 1", "100000000 doesn't fit a field"),
    ("_ far", "500 500", "line 3: field 6 of the X1 card isn't a number"),
    ("500", "far", "line 5: field 5 of the X1 card isn't a number"),
  )
  expect header_after_drops([dropped, own]) fails Refusal {
    reason: "section 3's reach lengths can't be added up: {reason}",
  }
}

test "a sum that's too large to work out is refused too" {
  expect header_after_drops(List.filled(9300, "99999999")) fails Refusal {
    reason: "section 9301's reach lengths can't be added up: the sum doesn't fit a field",
  }
}

test "a reach length that's in no sum needn't be a number" {
  kept = "{first_section}\nX1 2 0 _ _ far"
  expect rewritten(cards("{kept}\nX1 3 0 _ _ far"), [:kept, :kept, :dropped]) == cards(kept)
}

test "a resurveyed or expanded section takes the lengths too" {
  before = cards("{first_section}\nX1 2 0 _ _ 1 2 3\nX1 3 0 _ _ 10 20 30")
  (fate, header) = each((Fate.kept, "X1 3 2 _ 5 11 22 33"), (new_ground(), "X1 3 6 4 20 11 22 33"))
  expect rewritten(before, [:kept, :dropped, fate]).starts_with(cards("{first_section}\n{header}"))
}
