import ./crest
import ./samples { points, terrain }

// The left side's crests, when it changes from `was` to `now`. The old bank is at station 100.
fn left_crests(was: Str, now: Str, bank: Number = 100, marked: Str = "") -> List<Point> {
  river = "100:5 110:1 120:9"
  (before, after) = (terrain("{was} {river}", 100, 120), terrain("{now} {river}", bank, 120))
  crest.of_resurveyed(before, after, points(marked), 3)
    .filter(each => each.side == :left)
    .map(each => each.point)
}

const ridge = "0:0 10:30 20:6"

test "each of two levees that have sunk is compared" {
  expect left_crests("{ridge} 30:12 40:6 50:11 60:6", "{ridge} 30:8 40:6 50:7 60:6")
    == points("10:30 30:8 50:7")
}

test "a crest nearer the river stands for a levee that has sunk, and so does any mark" {
  was = "{ridge} 30:12 40:6 50:11 60:6"
  expect left_crests(was, "{ridge} 30:8 40:6 50:11 60:6") == points("10:30 50:11")
  expect left_crests(was, "{ridge} 30:8 40:6 50:7 60:6", marked: "10:30") == points("10:30")
}

test "a back slope ends where the ground climbs, however low the land beyond that is" {
  expect left_crests("0:0 10:11.9 20:9 30:12 40:6", "0:0 10:11.9 20:9 30:9.5 40:6")
    == points("10:11.9 30:9.5")
}

test "a levee that's rebuilt no more than halfway down its back slope has one row" {
  was = "{ridge} 25:9 30:12 40:6"
  expect left_crests(was, "{ridge} 25:12 30:7 40:6") == points("10:30 25:12")
  expect left_crests(was, "{ridge} 24:12 25:6 30:7 40:6") == points("10:30 24:12 30:7")
}

test "what's left of a floodwall is compared" {
  expect left_crests("{ridge} 30:6 30:12 30:6", "{ridge} 30:6 30:8 30:6") == points("10:30 30:8")
}

test "an old rise is compared even if the bank is moved behind it" {
  expect left_crests("{ridge} 25:6 30:12 40:6", "{ridge} 25:6 31:8 40:6", each(10, 20, 25))
    == points("10:30 31:8")
}

test "so is one whose peak was inside the bank" {
  before = terrain("{ridge} 25:5 30:12 40:6 110:1 120:9", 20, 120)
  after = terrain("{ridge} 25:5 31:8 40:6 110:1 120:9", 20, 120)
  expect crest.of_resurveyed(before, after, [], 3).map(each => each.point)
    == points("10:30 31:8 120:9")
}
