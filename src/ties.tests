import ./samples { cards, points }
import ./survey
import ./update

const valley = "GR 9 0 8 20 8 30 1 50 9 100"

// Resurveys the left of section 2, and returns its points, thinned as far as `max_points`.
fn resurveyed(text: Str, max_points: Size = 100) -> List<ground.Point> {
  surveys = survey.read("section,station,elevation\n2,0,10\n2,10,9\n2,40,6")
  updated = update.update(deck.read(cards(text)), surveys, max_points)
  deck.read(updated.contents).reach.shapes[1].points
}

fn reason_for(text: Str) -> Text {
  _ = resurveyed(text) catch e { return e.reason }
  "accepted"
}

test "a station that a roughness or bridge card names outlasts splicing and thinning" {
  text = each(
    "X1 1 5 0 100\n{valley}\nNH 2 .06 20 .03 100\nX1 2",
    "NH 2 .06 20 .03 100\nX1 1 5 0 100\n{valley}\nX1 2",
    "X1 1 5 0 100\n{valley}\nX1 2\nBT 1 20 12 11",
    "X1 1 5 0 100\nBT 1 20 12 11\n{valley}\nX1 2\nX2 _ _ _ _ _ _ 1",
  )
  expect resurveyed(text, 4) == points("0:10 20:8 50:1 100:9")
}

test "an NC card ends the roughness table" {
  expect resurveyed("NH 2 .06 20 .03 100\nX1 1 5 0 100\n{valley}\nNC .04\nX1 2")
    == points("0:10 10:9 40:6 50:1 100:9")
}

test "a change that would make another card wrong is refused" {
  start = "X1 1 5 0 100\n{valley}"
  expect reason_for("X1 1 5 0 100\nX4 1 12 10\n{valley}\nX1 2")
    == "section 2: X4 cards add points to it. Move those to the GR cards first"
  expect reason_for("{start}\nX1 2\nX1 3\nX4 1 12 10")
    == "section 3 has to be expanded, but X4 cards add points to it. Move those to the GR cards first"
  expect reason_for("{start}\nNH 1 .03 100\nX1 2 0 _ _ _ _ _ 1.1")
    == "section 2: its NH, NK or BT cards depend on a width factor. Multiply that out by hand first"
  expect reason_for("{start}\nX1 2 0 _ _ _ _ _ _ .5\nX2 _ _ _ _ _ _ 1")
    == "section 2 can't be written exactly: changing its offset would also move the bridge that its X2 card repeats"
}
