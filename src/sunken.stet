// Where to look for a levee that a survey may have lowered until it no longer stands out.
//
// A levee's site runs from halfway down its old back slope to the river. There are two ways to find
// one, and each finds a levee that the other misses:
// - `site_of_tallest` takes the levee that stood out most on a side, even one that was too low to
//   be a rise. Such a levee has no foot that's known, so its slope is measured down to the lowest
//   land anywhere behind it.
// - `site_of_rise` takes any rise, and ends its slope where the ground next climbs. If the land
//   beyond a ridge is far lower, the first way takes in the very ridge that hides the levee.
import ./ground { Ground, Point }
import ./number { Number }
import ./overbank
import ./rise { LeveeHeight, Rise, is_not_behind, is_on_back_slope }
import ./side { Side }

// It starts at station `from`, or just past it if a wall stands there, since the top of that
// belongs to the ground behind.
pub type Site { pub readonly side: Side, from: Number, is_walled: Bool = false }

pub fn Site.has(self, point: Point) -> Bool {
  @side.is_inside(point.station, @from) and not (@is_walled and point.station == @from)
}

// The first of the highest `points` that are on the site, or none if none of them is on it.
pub fn Site.highest(self, points: [Point]) -> Point? {
  points.filter(point => @has(point)).max_by(point => point.elevation)
}

// Returns none if nothing on that side stood above the land behind it.
pub fn site_of_tallest(before: Ground, levee_height: LeveeHeight, side: Side) -> Site? {
  points = overbank.side_points(before, levee_height, side)
  at = overbank.find_tallest(points)
  (top, behind) = (points[at], points[..at])
  land = try behind.map(point => point.elevation).min()
  if land >= top.elevation { return none }
  halfway = try behind.last_where(point => is_halfway_down(point, top.elevation, land))
  Site { side, from: halfway.station }
}

pub fn site_of_rise(before: Ground, levee: Rise) -> Site {
  proved require levee.left_foot < levee.peak < levee.right_foot < before.points.size
  claim result.side == levee.side
  claim every point: Point {
    if result.has(point) { is_not_behind(before, levee, point.station) }
  }

  at = halfway_down(before, levee)
  halfway = before.points[at]
  behind = if levee.side == :left { before.points[..at] } else { before.points[at + 1..] }
  is_walled = halfway.station != before.points[levee.peak].station
    and behind.any(
      point => point.station == halfway.station and point.elevation > halfway.elevation
    )
  Site { side: levee.side, from: halfway.station, is_walled }
}

// The position of the first point behind the peak that's at least halfway down the back slope. That
// slope ends where the ground next climbs, so it never takes in a ridge or another levee.
fn halfway_down(shape: Ground, levee: Rise) -> Size {
  proved require levee.left_foot < levee.peak < levee.right_foot < shape.points.size
  claim is_on_back_slope(shape, levee, result)

  points = shape.points
  (step, foot) = if levee.side == :left { (-1, levee.left_foot) } else { (1, levee.right_foot) }
  var toe: Int = foot
  while points.get(toe + step) is some(next) and next.elevation <= points[toe].elevation {
    invariant is_on_back_slope(shape, levee, toe) and (toe - foot) * step >= 0

    toe += step
  }

  var at = levee.peak + step
  while at != toe
      and not is_halfway_down(points[at], points[levee.peak].elevation, points[toe].elevation) {
    at += step
  }

  at
}

fn is_halfway_down(point: Point, top: Number, bottom: Number) -> Bool {
  point.elevation * 2 <= top + bottom
}

// The highest new point on the site of an old rise, whose peak was at station `peak`. It looks as
// far as the bank, or on over that station if the bank is now behind it.
pub fn Site.remains_of_rise(self, shape: Ground, levee_height: LeveeHeight, peak: Number) -> Point {
  claim shape.points.has(result) and @has(result)

  points = @side.inward_points(shape)
  over = points.first_where(point => @side.is_inside(point.station, peak))
    else panic("a survey never narrows a section")
  to_peak = points.count(point => @side.is_outside(point.station, over.station))
  to_bank = overbank.side_points(shape, levee_height, @side).size
  @highest(points[..max(to_bank, to_peak)])
    else panic("the site has the point that's over the old peak")
}
