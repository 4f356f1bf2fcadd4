// Finds the levee crests of a section.
import ./ground { Ground, Point }
import ./number { Number }
import ./rise { LeveeHeight, Rise, is_on_rise, is_peak, is_rise, keeps_peaks, rises }
import ./side { Side }

// A crest is marked if the survey says that it is one, and is otherwise inferred from the ground.
pub data Crest { side: Side, point: Point, is_marked: Bool }

// The list has every marked point and a crest on each side, and they're all points of the ground.
pub spec fn are_crests_of(shape: Ground, marked: [Point], found: [Crest]) -> Bool {
  (every point in marked {
    any each in found { each.point == point }
  })
    and (every side: Side {
      any each in found { each.side == side }
    })
    and every each in found { shape.points.has(each.point) }
}

pub spec fn covers_rises(shape: Ground, levee_height: LeveeHeight, found: [Crest]) -> Bool {
  every levee: Rise {
    if is_rise(shape, levee_height, levee) {
      any each in found { is_on_rise(shape, levee, each.point) }
    }
  }
}

// Returns the marked crests, which are points of the ground, and inferred ones for each side that
// has none. To those it adds the peak of each rise that none of them is on. They're listed a side
// at a time, from left to right. `before` is the ground as it was before any survey.
pub fn crests(
  before: Ground,
  shape: Ground,
  marked: [Point],
  levee_height: LeveeHeight,
) -> List<Crest> {
  claim are_crests_of(shape, marked, result)
  claim covers_rises(shape, levee_height, result)
  claim every each in result { not each.is_marked or marked.has(each.point) }
  claim every each in result {
    marked.has(each.point)
      or inferred(before, shape, levee_height, each.side).has(each.point)
      or is_peak(shape, levee_height, each.point)
  }

  chief = crests_on(before, shape, marked, levee_height, :left)
    + crests_on(before, shape, marked, levee_height, :right)
  prove are_crests_of(shape, marked, chief)
  in_order(chief + unlisted_rises(shape, levee_height, chief))
}

pub fn in_order(found: [Crest]) -> List<Crest> {
  claim every each in found { result.has(each) }
  claim every each in result { found.has(each) }

  found.sorted_by(each => (each.side == :right, each.point.station))
}

fn unlisted_rises(shape: Ground, levee_height: LeveeHeight, listed: [Crest]) -> List<Crest> {
  claim covers_rises(shape, levee_height, listed + result)
  claim every each in result {
    shape.points.has(each.point) and is_peak(shape, levee_height, each.point) and not each.is_marked
  }

  rises(shape, levee_height)
    .filter(levee => not listed.any(each => levee.has(shape, each.point)))
    .map(levee => Crest { side: levee.side, point: shape.points[levee.peak], is_marked: false })
}

fn crests_on(
  before: Ground,
  shape: Ground,
  marked: [Point],
  levee_height: LeveeHeight,
  side: Side,
) -> List<Crest> {
  claim result.size > 0
  claim every each in result {
    each.side == side
      and shape.points.has(each.point)
      and (if each.is_marked {
        marked.has(each.point)
      } else {
        inferred(before, shape, levee_height, side).has(each.point)
      })
  }

  claim every point in marked {
    if side_of(shape, point) == side {
      any each in result { each.point == point }
    }
  }

  on_side = marked.filter(point => side_of(shape, point) == side)
  if on_side.is_empty() {
    return inferred(before, shape, levee_height, side)
      .map(point => Crest { side, point, is_marked: false })
  }

  on_side.map(point => Crest { side, point, is_marked: true })
}

// Every point that is or may be a crest. Inferring can be wrong, and marks can miss an old levee,
// so this has both kinds, every rise's peak, and the highest ground on each side as well.
pub fn candidates(
  before: Ground,
  shape: Ground,
  marked: [Point],
  levee_height: LeveeHeight,
) -> List<Point> {
  claim every point in marked { result.has(point) }
  claim every point in inferred(before, shape, levee_height, :left) { result.has(point) }
  claim every point in inferred(before, shape, levee_height, :right) { result.has(point) }
  claim keeps_peaks(shape, levee_height, result)

  marked
    + inferred(before, shape, levee_height, :left)
    + inferred(before, shape, levee_height, :right)
    + rises(shape, levee_height).map(levee => shape.points[levee.peak])
    + [highest(shape, levee_height, :left), highest(shape, levee_height, :right)]
}

// A crest may be inside the banks, so it's the channel's lowest point that divides the sides.
fn side_of(shape: Ground, point: Point) -> Side {
  claim shape.points.has(point)

  at = shape.points.find(point) else panic("a marked crest is a point of the ground")
  low = shape.channel_low() else panic("a resurveyed section has a point at each bank")
  if at <= low { :left } else { :right }
}

// A levee that has sunk may no longer stand out. So if something behind it now stands out more, the
// top of what's left of the levee is a crest too.
fn inferred(before: Ground, shape: Ground, levee_height: LeveeHeight, side: Side) -> List<Point> {
  claim result.size > 0 and every point in result { shape.points.has(point) }

  points = side_points(shape, levee_height, side)
  best = points[most_prominent(points)]
  foot = landward_foot(before, levee_height, side) else return [best]
  site = points.filter(point => side.is_inside(point.station, foot))
  if site.has(best) { return [best] }
  remains = site.max_by(point => point.elevation) else return [best]
  [best, remains]
}

// The first station behind a side's levee at which the ground is at least halfway down to the land.
// Returns none if the side has no levee.
fn landward_foot(shape: Ground, levee_height: LeveeHeight, side: Side) -> Number? {
  points = side_points(shape, levee_height, side)
  at = most_prominent(points)
  (top, behind) = (points[at], points[..at])
  land = try behind.map(point => point.elevation).min()
  if land >= top.elevation { return none }
  behind.last_where(point => point.elevation * 2 <= land + top.elevation)?.station
}

// The position of the point that stands highest above the land behind it, which a bluff at the edge
// of the valley doesn't. A tie goes to the higher point, so where the ground only rises, it's the
// top.
fn most_prominent(points: [Point]) -> Size {
  claim result < points.size

  var best = 0, best_height: number.Exact7 = 0, lowest_behind = points[0].elevation
  for at, point in points {
    lowest_behind = min(lowest_behind, point.elevation)
    height = point.elevation - lowest_behind
    is_as_high = point.elevation >= points[best].elevation
    if height > best_height or (height == best_height and is_as_high) {
      best = at
      best_height = height
    }
  }

  best
}

fn highest(shape: Ground, levee_height: LeveeHeight, side: Side) -> Point {
  side_points(shape, levee_height, side).max_by(point => point.elevation)
    else panic("a bank is on the ground")
}

// One side's points, from the end of the section to the bank or a levee inside it. If the ground
// climbs to the bank, that may be on a levee's back, so they go on until the channel falls below
// it.
pub fn side_points(shape: Ground, levee_height: LeveeHeight, side: Side) -> List<Point> {
  claim every point in result { shape.points.has(point) }

  inward = side.inward_points(shape)
  bank = rise.crest_bank(shape, levee_height, side)
  outside = inward.count(point => side.is_outside(point.station, bank))

  level = inward[outside - 1].elevation
  approach = inward[..outside].last_where(point => point.elevation != level)
  if approach is some(point) and point.elevation > level { return inward[..outside] }

  fall =
    inward[outside..].find_where(point => shape.is_in_channel(point) and point.elevation < level)
  inward[..outside + (fall else 0)]
}
