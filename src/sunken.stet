// Finds what's left of the rises that a section had before it was resurveyed, however low it is.
import ./crest { Crest }
import ./ground { Ground, Point }
import ./number { Number }
import ./rise { LeveeHeight, Rise, is_not_behind, is_on_back_slope, is_rise, rises }
import ./side { Side }

// Each old rise's side has a marked crest, or one that's where the rise stood or nearer the river.
pub spec fn covers_old_rises(
  before: Ground,
  marked: [Point],
  levee_height: LeveeHeight,
  found: [Crest],
) -> Bool {
  every levee: Rise {
    if is_rise(before, levee_height, levee) { is_covered(before, marked, levee, found) }
  }
}

spec fn is_covered(before: Ground, marked: [Point], levee: Rise, found: [Crest]) -> Bool {
  any each in found {
    each.side == levee.side
      and (marked.has(each.point) or is_not_behind(before, levee, each.point.station))
  }
}

// The section's crests, with one more for each old rise that none of them stands for.
pub fn with_remains(
  before: Ground,
  shape: Ground,
  marked: [Point],
  levee_height: LeveeHeight,
) -> List<Crest> {
  claim crest.are_crests_of(shape, marked, result)
  claim crest.covers_rises(shape, levee_height, result)
  claim covers_old_rises(before, marked, levee_height, result)

  listed = crest.crests(before, shape, marked, levee_height)
  var found = copy listed
  old_rises = rises(before, levee_height)
  for at, levee in old_rises {
    invariant every each in listed { found.has(each) }
    invariant every done in 0..at { is_covered(before, marked, old_rises[done], found) }

    on_side = listed.filter(each => each.side == levee.side)
    site = site_of(before, levee)
    if on_side.any(each => each.is_marked or site.has(each.point)) { continue }
    found.push_unique(Crest {
      side: levee.side,
      point: site.highest(shape, levee_height),
      is_marked: false,
    })
  }

  crest.in_order(found)
}

// Where a levee stood, and the ground from there to the river. It starts at station `from`, or just
// past it if a wall stands there, since the top of that belongs to the ground behind.
data Site { side: Side, from: Number, is_walled: Bool, peak: Number }

fn Site.has(self, point: Point) -> Bool {
  @side.is_inside(point.station, @from) and not (@is_walled and point.station == @from)
}

fn site_of(before: Ground, levee: Rise) -> Site {
  proved require levee.left_foot < levee.peak < levee.right_foot < before.points.size
  claim result.side == levee.side
  claim every point: Point {
    if result.has(point) { is_not_behind(before, levee, point.station) }
  }

  at = halfway_down(before, levee)
  (foot, peak) = (before.points[at], before.points[levee.peak])
  behind = if levee.side == :left { before.points[..at] } else { before.points[at + 1..] }
  is_walled = foot.station != peak.station
    and behind.any(point => point.station == foot.station and point.elevation > foot.elevation)
  Site { side: levee.side, from: foot.station, is_walled, peak: peak.station }
}

// The position of the first point behind the peak that's at least halfway down the back slope. That
// slope ends where the ground next climbs, so it never takes in a ridge or another levee.
fn halfway_down(shape: Ground, levee: Rise) -> Size {
  proved require levee.left_foot < levee.peak < levee.right_foot < shape.points.size
  claim is_on_back_slope(shape, levee, result)

  points = shape.points
  (step, foot) = if levee.side == :left { (-1, levee.left_foot) } else { (1, levee.right_foot) }
  var toe: Int = foot
  while points.get(toe + step) is some(next) and next.elevation <= points[toe].elevation {
    invariant is_on_back_slope(shape, levee, toe) and (toe - foot) * step >= 0

    toe += step
  }

  var at = levee.peak + step
  while at != toe
      and points[at].elevation * 2 > points[levee.peak].elevation + points[toe].elevation {
    at += step
  }

  at
}

// It looks as far as the bank, or on over the old peak if the bank is now behind that.
fn Site.highest(self, shape: Ground, levee_height: LeveeHeight) -> Point {
  claim shape.points.has(result) and @has(result)

  points = @side.inward_points(shape)
  over = points.first_where(point => @side.is_inside(point.station, @peak))
    else panic("a survey never narrows a section")
  to_peak = points.count(point => @side.is_outside(point.station, over.station))
  to_bank = crest.side_points(shape, levee_height, @side).size
  points[..max(to_bank, to_peak)].filter(point => @has(point)).max_by(point => point.elevation)
    else panic("the site has the point that's over the old peak")
}
