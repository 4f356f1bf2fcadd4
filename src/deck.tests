import ./refusal { Refusal }
import ./samples { cards, terrain }

fn reason_for(text: Str) -> Text {
  _ = read(cards(text)) catch e { return e.reason }
  "accepted"
}

test "reads packed pairs, padding, comments and a copy" {
  deck = read("""
    T1  GR IN A TITLE
    X1  1.50       6      10      30
    GR112.50       0110.0000      10     100      15     101      25     110      30
    * A COMMENT AMONG THE GROUND
    GR 112.5      40       0       0
    X1     2       0                     500     500     500             -.5
    EJ
    ER
    GROUND WAS SURVEYED IN 1974
    """)
  expect deck.entries == [Entry { id: 1.5, header: 1, end: 5 }, Entry { id: 2, header: 5, end: 7 }]
  expect deck.reach.shapes == [
    terrain("0:112.5 10:110 15:100 25:101 30:110 40:112.5", 10, 30),
    terrain("0:112 10:109.5 15:99.5 25:100.5 30:109.5 40:112", 10, 30),
  ]
}

test "a pair of zeros within the count is a point" {
  expect read(cards("X1 1 2 -5 0\nGR 3 -5 0 0 0 0")).reach.shapes == [terrain("-5:3 0:0", -5, 0)]
}

test "a damaged deck is refused, with its line" {
  expect reason_for("T1") == "there are no X1 cards, so no sections"
  expect reason_for("GR 1 2") == "line 1: a GR card comes before any X1"
  expect reason_for("X1 1 1\nGR 1 O") == "line 2: field 2 of the GR card isn't a number"
  expect reason_for("X1 1 3 0 5\nGR 9 0 9 5")
    == "line 1: section 1: its count is 3, but it has 2 pairs"
  expect reason_for("X1 1 0\nGR 9 0") == "line 1: section 1: its count is 0, but it has 1 pair"
  expect reason_for("X1 1 2 0 5\nGR 9 0\nGR 9 5")
    == "line 1: section 1: its GR cards have a blank pair in the middle"
  expect reason_for("X1 1") == "line 1: section 1: it has no points, and no earlier section to copy"
  expect reason_for("X1 1 2 0 5\nGR 9 5 9 0") == "line 1: section 1: station 0 comes after 5"
  expect reason_for("X1 1 2 0 5\nGR 9 0 9 5\nX1 2 0 0 6")
    == "line 3: section 2: a bank lies beyond the end of the ground"
  expect reason_for("X1 1 1 0 0 _ _ _ -1\nGR 9 0")
    == "line 1: section 1: its width factor is negative"
  expect reason_for("X1 1 1 0 0 _ _ _ _ 99999999\nGR 9 0")
    == "line 1: section 1: its factor or offset makes a number too large"
}

test "a section is found by its number, unless two share it" {
  deck = read(cards("X1 1 1\nGR 9 0\nX1 2.0\nX1 1"))
  expect deck.find(2) == 1
  expect deck.find(3) fails Refusal { reason: "the deck has no section 3" }
  expect deck.find(1) fails Refusal { reason: "the deck has more than one section 1" }
}
