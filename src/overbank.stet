// The ground on one side of the river, in which that side's levee is looked for.
import ./ground { Ground, Point }
import ./number
import ./rise { LeveeHeight }
import ./side { Side }

// One side's points, from the end of the section to the bank or a levee inside it. If the ground
// climbs to the bank, that may be on a levee's back, so they go on until the channel falls below
// it.
pub fn side_points(shape: Ground, levee_height: LeveeHeight, side: Side) -> List<Point> {
  claim every point in result { shape.points.has(point) }

  inward = side.inward_points(shape)
  bank = rise.crest_bank(shape, levee_height, side)
  outside = inward.count(point => side.is_outside(point.station, bank))

  level = inward[outside - 1].elevation
  approach = inward[..outside].last_where(point => point.elevation != level)
  if approach is some(point) and point.elevation > level { return inward[..outside] }

  fall =
    inward[outside..].find_where(point => shape.is_in_channel(point) and point.elevation < level)
  inward[..outside + (fall else 0)]
}

// The point that stands highest above the land behind it, which a bluff at the edge of the valley
// doesn't.
pub fn tallest(shape: Ground, levee_height: LeveeHeight, side: Side) -> Point {
  claim shape.points.has(result)

  points = side_points(shape, levee_height, side)
  points[find_tallest(points)]
}

// The position of the tallest of a side's points. A tie goes to the higher point, so where the
// ground only rises, it's the top.
pub fn find_tallest(points: [Point]) -> Size {
  claim result < points.size

  var best = 0, best_height: number.Exact7 = 0, lowest_behind = points[0].elevation
  for at, point in points {
    lowest_behind = min(lowest_behind, point.elevation)
    height = point.elevation - lowest_behind
    is_as_high = point.elevation >= points[best].elevation
    if height > best_height or (height == best_height and is_as_high) {
      best = at
      best_height = height
    }
  }

  best
}

pub fn highest(shape: Ground, levee_height: LeveeHeight, side: Side) -> Point {
  side_points(shape, levee_height, side).max_by(point => point.elevation)
    else panic("a bank is on the ground")
}
