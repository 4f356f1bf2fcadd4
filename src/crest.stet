// Finds the levee crests of a section.
import ./ground { Ground, Point }
import ./number

pub type Side = left | right

// A crest is marked if the survey says that it is one, and is otherwise inferred from the ground.
pub data Crest { side: Side, point: Point, is_marked: Bool }

// Returns the marked crests, which are points of the ground, and an inferred one for each side that
// has none.
pub fn crests(shape: Ground, marked: [Point]) -> List<Crest> {
  var found = List<Crest>()
  for side in Side.all {
    on_side =
      marked.filter(point => side_of(shape, point) == side).sorted_by(point => point.station)
    if on_side.is_empty() {
      found.push(Crest { side, point: inferred(shape, side), is_marked: false })
    }

    for point in on_side { found.push(Crest { side, point, is_marked: true }) }
  }

  found
}

// Every point that is or may be a crest. Inferring can be wrong, and marks can miss an old levee,
// so this has both kinds, and the highest ground on each side as well.
pub fn candidates(shape: Ground, marked: [Point]) -> List<Point> {
  claim every point in marked { result.has(point) }
  claim result.has(inferred(shape, :left)) and result.has(inferred(shape, :right))

  marked + [
    inferred(shape, :left),
    inferred(shape, :right),
    highest(shape, :left),
    highest(shape, :right),
  ]
}

// A crest may be inside the banks, so it's the channel's lowest point that divides the sides.
fn side_of(shape: Ground, point: Point) -> Side {
  at = shape.points.find(point) else panic("a marked crest is a point of the ground")
  low = shape.channel_low() else panic("a resurveyed section has a point at each bank")
  if at <= low { :left } else { :right }
}

// The point that stands highest above the land behind it, which a bluff at the edge of the valley
// doesn't. A tie goes to the higher point, so where the ground only rises, this is its top.
fn inferred(shape: Ground, side: Side) -> Point {
  points = toward_bank(shape, side)
  var best = points[0], best_height: number.Exact7 = 0, lowest_behind = points[0].elevation
  for point in points {
    lowest_behind = min(lowest_behind, point.elevation)
    height = point.elevation - lowest_behind
    if height > best_height or (height == best_height and point.elevation >= best.elevation) {
      best = point
      best_height = height
    }
  }

  best
}

fn highest(shape: Ground, side: Side) -> Point {
  toward_bank(shape, side).max_by(point => point.elevation) else panic("a bank is on the ground")
}

// One side's points, from the end of the section to the bank.
fn toward_bank(shape: Ground, side: Side) -> List<Point> {
  match side {
    :left => shape.points.filter(point => point.station <= shape.left_bank)
    :right => shape.points.filter(point => point.station >= shape.right_bank).reversed()
  }
}
