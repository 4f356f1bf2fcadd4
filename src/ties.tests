import ./samples { cards, points }
import ./survey
import ./update

const valley = "GR 9 0 8 20 8 30 1 50 9 100"

// Resurveys the left of section 2, and returns its points, thinned as far as `max_points`.
fn resurveyed(text: Str, max_points: Size = 100) -> List<ground.Point> {
  surveys = survey.read("section,station,elevation\n2,0,10\n2,10,9\n2,40,6")
  updated = update.update(deck.read(cards(text)), surveys, max_points, 3)
  deck.read(updated.contents).reach.shapes[1].points
}

fn reason_for(text: Str) -> Text {
  _ = resurveyed(text) catch e { return e.reason }
  "accepted"
}

test "a station that a roughness or bridge card names outlasts splicing and thinning" {
  text = each(
    "X1 1 5 0 100\n{valley}\nNH 2 .06 20 .03 100\nX1 2",
    "NH 2 .06 20 .03 100\nX1 1 5 0 100\n{valley}\nX1 2",
    "NH 2 .06 20 .03 100\nX1 1 5 0 100\n{valley}\nNC _ _ _ .3 .5\nX1 2",
    "X1 1 5 0 100\n{valley}\nX1 2\nBT 1 20 12 11",
    "X1 1 5 0 100\nBT 1 20 12 11\n{valley}\nX1 2\nX2 _ _ _ _ _ _ 1",
  )
  expect resurveyed(text, 4) == points("0:10 20:8 50:1 100:9")
}

// Surveys section 2, whose ground runs from 0 to 100, from its nearer end to `station`. Returns its
// new last station.
fn extended(roughness: Str, station: Int) -> Number {
  original = deck.read(cards("{roughness}\nX1 1 5 0 100\n{valley}\nX1 2"))
  surveys = survey.read("section,station,elevation\n2,{station.clamp(0, 100)},9\n2,{station},10")
  deck.read(update.update(original, surveys, 100, 3).contents).reach.shapes[1].last_station()
}

test "new ground that no roughness covers is refused" {
  roughness = each(
    "NH 2 .06 20 .03 100",
    "NK 1 2.5 100",
    "NH 1 .03 139",
    "NH 1 .03 140\nNK 1 2.5 100",
    "NK 1 200 100",
    "NH 5 .06 20 .05 30 .04 50 .03 70 .02\nNH 100",
    "NH 1 .03 100 .03 140",
    "NH 5 .03 140",
    "NH x .03 140",
  )
  expect extended(roughness, 100) == 100
  expect extended(roughness, 140) fails refusal.Refusal {
    reason: "section 2: the survey carries the ground on to station 140, which its NH or NK cards don't reach. Extend those first",
  }
}

test "the ground may be carried on as far as the roughness goes" {
  roughness = each(
    "NC .06 .06 .03",
    "NH 2 .06 20 .03 140",
    "NH 1 .03 150 0 0",
    "NH 5 .06 20 .05 30 .04 50 .03 100 .02\nNH 140",
  )
  expect extended(roughness, 140) == 140
  expect extended("NH 1 .03 100", -20) == 100
}

test "an NC card ends the roughness table" {
  expect resurveyed("NH 2 .06 20 .03 100\nX1 1 5 0 100\n{valley}\nNC .04\nX1 2")
    == points("0:10 10:9 40:6 50:1 100:9")
}

test "a change that would make another card wrong is refused" {
  start = "X1 1 5 0 100\n{valley}"
  expect reason_for("X1 1 5 0 100\nX4 1 12 10\n{valley}\nX1 2")
    == "section 2: X4 cards add points to it. Move those to the GR cards first"
  expect reason_for("{start}\nX1 2\nX1 3\nX4 1 12 10")
    == "section 3 has to be expanded, but X4 cards add points to it. Move those to the GR cards first"
  expect reason_for("{start}\nNH 1 .03 100\nX1 2 0 _ _ _ _ _ 1.1")
    == "section 2: its NH, NK or BT cards depend on a width factor. Multiply that out by hand first"
  expect reason_for("{start}\nX1 2 0 _ _ _ _ _ _ .5\nX2 _ _ _ _ _ _ 1")
    == "section 2 can't be written exactly: changing its offset would also move the bridge that its X2 card repeats"
}

test "a width factor isn't cleared from under the cards of a later copy" {
  copies = each("NH 1 .03 100\nX1 3", "X1 3\nBT 1 20 12 11", "X1 2.5\nNH 1 .03 100\nX1 3")
  expect reason_for("X1 1 5 0 100\n{valley}\nX1 2 0 _ _ _ _ _ 1.1\n{copies}")
    == "section 3 copies a resurveyed one, and its NH, NK or BT cards depend on a width factor. Multiply that out by hand first"
}

test "a later section's cards are no obstacle if its own factor or ground stays" {
  start = "X1 1 5 0 100\n{valley}"
  expect reason_for("{start}\nX1 2\nNH 1 .03 100\nX1 3 0 _ _ _ _ _ 1.1") == "accepted"
  expect reason_for("{start}\nX1 2 0 _ _ _ _ _ 1.1\nNH 1 .03 100\nX1 3 5 0 100\n{valley}\nX1 4")
    == "accepted"
}

test "a surveyed station that a roughness table names outlasts thinning too" {
  original = deck.read(cards("NH 2 .03 120 .06 140\nX1 1 5 0 100\n{valley}"))
  surveys = survey.read("section,station,elevation\n1,100,9\n1,120,8\n1,130,5\n1,140,7")
  expect deck.read(update.update(original, surveys, 5, 3).contents).reach.shapes[0].points
    == points("0:9 50:1 100:9 120:8 140:7")
}

test "a copy isn't given another width factor from under its cards, or a later copy's" {
  copies = each("NH 1 .03 100\nX1 3", "X1 3\nBT 1 20 12 11", "X1 2.5\nNH 1 .03 100\nX1 3")
  expect reason_for("X1 1 5 0 100\n{valley}\nX1 2 0 _ _ _ _ _ .9333333\n{copies}")
    .starts_with("section 3 copies a resurveyed one, and its NH, NK or BT cards depend")
}

// Drops section 2, and returns why that's refused, if it is.
fn reason_not_to_drop(text: Str) -> Text {
  _ = update.update(deck.read(cards(text)), Map(), 100, 3, Set.of([2])) catch e { return e.reason }
  "accepted"
}

test "a copy of a dropped section isn't expanded from under other cards" {
  copies = each("NH 1 .03 100\nX1 3", "X1 3\nBT 1 20 12 11", "X1 2.5\nNH 1 .03 100\nX1 3")
  expect reason_not_to_drop("X1 1 5 0 100\n{valley}\nX1 2 0 _ _ _ _ _ 1.1\n{copies}")
    == "section 3 copies a dropped one, and its NH, NK or BT cards depend on a width factor. Multiply that out by hand first"
  expect reason_not_to_drop("X1 1 5 0 100\nX4 1 12 10\n{valley}\nX1 2\nX1 3")
    == "section 3 has to be expanded, but X4 cards add points to it. Move those to the GR cards first"
}

test "the cards that a dropped section only inherits are no obstacle" {
  first = each("NH 1 .03 100\nX1 1 5 0 100", "X1 1 5 0 100\nX4 1 12 10")
  expect reason_not_to_drop("{first}\n{valley}\nX1 2 0 _ _ _ _ _ 1.1\nX1 3 5 0 100\n{valley}")
    == "accepted"
}

test "a roughness table that began at a dropped section still holds for the next" {
  original = deck.read(cards("X1 1 5 0 100\n{valley}\nNH 2 .06 20 .03 100\nX1 2\nX1 3"))
  surveys = survey.read("section,station,elevation\n3,0,10\n3,10,9\n3,40,6")
  updated = update.update(original, surveys, 4, 3, Set.of([2]))
  expect deck.read(updated.contents).reach.shapes[1].points == points("0:10 20:8 50:1 100:9")
}

test "a bridge table is repeated across a dropped section" {
  original = deck.read(cards("X1 1 5 0 100\nBT 1 20 12 11\n{valley}\nX1 2\nX1 3\nX2 _ _ _ _ _ _ 1"))
  surveys = survey.read("section,station,elevation\n3,0,10\n3,10,9\n3,40,6")
  updated = update.update(original, surveys, 4, 3, Set.of([2]))
  expect deck.read(updated.contents).reach.shapes[1].points == points("0:10 20:8 50:1 100:9")
}
