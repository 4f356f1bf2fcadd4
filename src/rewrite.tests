import ./samples { cards, terrain }

fn rewritten(text: Str, resurveyed: [Ground?]) -> Text {
  rewrite(deck.read(text), resurveyed).contents.utf8_lossy()
}

fn new_ground() -> Ground { terrain("0:12 4:9 10:1 15:1.5 20:9 30:12.25", 4, 20) }

test "a resurveyed section and its copy are restated, and no other column changes" {
  before = cards("""
    T1 TITLE
    X1 1.00 3 0.0 20.0 500 500 500 1.1 2.0 1
    X3 10
    GR 9 0 2 10 9 20
    NC .04
    X1 2.00 0 _ _ 400 400 400 _ .50
    X3 10
    NC .05
    X1 3.00 0 _ _ 300 300 300 _ .50
    EJ
    """)
  expect rewritten(before, [new_ground(), none, none]) == cards("""
    T1 TITLE
    X1 1.00 6 4 20.0 500 500 500 0 0 1
    X3 10
    GR 12 0 9 4 1 10 1.5 15 9 20
    GR 12.25 30
    NC .04
    X1 2.00 3 _ 22 400 400 400 _ .50
    X3 10
    GR 11 0 4 11 11 22
    NC .05
    X1 3.00 0 _ _ 300 300 300 _ .50
    EJ
    """)
  expect rewritten(before, [none, none, none]) == before
}

test "new cards take the deck's line ending, even after a last line that has none" {
  expect rewritten("X1     1       1\r\nGR     9\r\nX1     2", [terrain("0:8", 0, 0), none])
    == cards("X1 1 1\nGR 8 0\nX1 2 1\nGR 9 0").replace("\n", "\r\n")
}

test "elevations too wide for the first field are written from a datum, and not rounded" {
  before = cards("X1 1 2 0 5 _ _ _ _ .25\nGR 5280 0 5271 5\nX1 2 0 _ _ _ _ _ _ 1")
  expect rewritten(before, [terrain("0:5281.75 5:5270.5", 0, 5), none]) == cards("""
    X1 1 2 0 5 _ _ _ _ 5270
    GR 11.75 0 0.5 5
    X1 2 2 _ 5 _ _ _ _ 5272
    GR 9.25 0 0.25 5
    """)
}

test "a copy whose stations would have to be rounded is refused" {
  before = cards("X1 1 2 0 0 _ _ _ 1.125\nGR 9 0 9 123.45\nX1 2")
  expect rewritten(before, [new_ground(), none]) fails Refusal {
    reason: "section 2 can't be written exactly: 138.88125 doesn't fit a field of 8 columns",
  }
}
