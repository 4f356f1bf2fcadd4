// Finds the levee crests of a section.
import ./ground { Ground, Point }
import ./overbank
import ./rise { LeveeHeight, Rise, is_not_behind, is_on_rise, is_peak, is_rise, keeps_peaks, rises }
import ./side { Side }
import ./sunken

// A crest is marked if the survey says that it is one, and is otherwise inferred from the ground.
pub data Crest { side: Side, point: Point, is_marked: Bool }

// The list has every marked point and a crest on each side, and they're all points of the ground.
pub spec fn are_crests_of(shape: Ground, marked: [Point], found: [Crest]) -> Bool {
  (every point in marked {
    any each in found { each.point == point }
  })
    and (every side: Side {
      any each in found { each.side == side }
    })
    and every each in found { shape.points.has(each.point) }
}

pub spec fn covers_rises(shape: Ground, levee_height: LeveeHeight, found: [Crest]) -> Bool {
  every levee: Rise {
    if is_rise(shape, levee_height, levee) {
      any each in found { is_on_rise(shape, levee, each.point) }
    }
  }
}

// Each old rise's side has a marked crest, or one that's where the rise stood or nearer the river.
pub spec fn covers_old_rises(
  before: Ground,
  marked: [Point],
  levee_height: LeveeHeight,
  found: [Crest],
) -> Bool {
  every levee: Rise {
    if is_rise(before, levee_height, levee) { is_covered(before, marked, levee, found) }
  }
}

spec fn is_covered(before: Ground, marked: [Point], levee: Rise, found: [Crest]) -> Bool {
  any each in found {
    each.side == levee.side
      and (marked.has(each.point) or is_not_behind(before, levee, each.point.station))
  }
}

// The section's crests, with one more for each old rise that none of them stands for.
pub fn with_remains(
  before: Ground,
  shape: Ground,
  marked: [Point],
  levee_height: LeveeHeight,
) -> List<Crest> {
  claim are_crests_of(shape, marked, result)
  claim covers_rises(shape, levee_height, result)
  claim covers_old_rises(before, marked, levee_height, result)

  listed = crests(before, shape, marked, levee_height)
  var found = copy listed
  old_rises = rises(before, levee_height)
  for at, levee in old_rises {
    invariant every each in listed { found.has(each) }
    invariant every done in 0..at { is_covered(before, marked, old_rises[done], found) }

    on_side = listed.filter(each => each.side == levee.side)
    site = sunken.site_of_rise(before, levee)
    if on_side.any(each => each.is_marked or site.has(each.point)) { continue }
    found.push_unique(Crest {
      side: levee.side,
      point: site.remains_of_rise(shape, levee_height, before.points[levee.peak].station),
      is_marked: false,
    })
  }

  in_order(found)
}

// Returns the marked crests, which are points of the ground, and inferred ones for each side that
// has none. To those it adds the peak of each rise that none of them is on. They're listed a side
// at a time, from left to right. `before` is the ground as it was before any survey.
pub fn crests(
  before: Ground,
  shape: Ground,
  marked: [Point],
  levee_height: LeveeHeight,
) -> List<Crest> {
  claim are_crests_of(shape, marked, result)
  claim covers_rises(shape, levee_height, result)
  claim every each in result { not each.is_marked or marked.has(each.point) }
  claim every each in result {
    marked.has(each.point)
      or inferred(before, shape, levee_height, each.side).has(each.point)
      or is_peak(shape, levee_height, each.point)
  }

  chief = crests_on(before, shape, marked, levee_height, :left)
    + crests_on(before, shape, marked, levee_height, :right)
  prove are_crests_of(shape, marked, chief)
  in_order(chief + unlisted_rises(shape, levee_height, chief))
}

fn in_order(found: [Crest]) -> List<Crest> {
  claim every each in found { result.has(each) }
  claim every each in result { found.has(each) }

  found.sorted_by(each => (each.side == :right, each.point.station))
}

fn unlisted_rises(shape: Ground, levee_height: LeveeHeight, listed: [Crest]) -> List<Crest> {
  claim covers_rises(shape, levee_height, listed + result)
  claim every each in result {
    shape.points.has(each.point) and is_peak(shape, levee_height, each.point) and not each.is_marked
  }

  rises(shape, levee_height)
    .filter(levee => not listed.any(each => levee.has(shape, each.point)))
    .map(levee => Crest { side: levee.side, point: shape.points[levee.peak], is_marked: false })
}

fn crests_on(
  before: Ground,
  shape: Ground,
  marked: [Point],
  levee_height: LeveeHeight,
  side: Side,
) -> List<Crest> {
  claim result.size > 0
  claim every each in result {
    each.side == side
      and shape.points.has(each.point)
      and (if each.is_marked {
        marked.has(each.point)
      } else {
        inferred(before, shape, levee_height, side).has(each.point)
      })
  }

  claim every point in marked {
    if side_of(shape, point) == side {
      any each in result { each.point == point }
    }
  }

  on_side = marked.filter(point => side_of(shape, point) == side)
  if on_side.is_empty() {
    return inferred(before, shape, levee_height, side)
      .map(point => Crest { side, point, is_marked: false })
  }

  on_side.map(point => Crest { side, point, is_marked: true })
}

// Every point that is or may be a crest. Inferring can be wrong, and marks can miss an old levee,
// so this has both kinds, every rise's peak, and the highest ground on each side as well.
pub fn candidates(
  before: Ground,
  shape: Ground,
  marked: [Point],
  levee_height: LeveeHeight,
) -> List<Point> {
  claim every point in marked { result.has(point) }
  claim every point in inferred(before, shape, levee_height, :left) { result.has(point) }
  claim every point in inferred(before, shape, levee_height, :right) { result.has(point) }
  claim keeps_peaks(shape, levee_height, result)

  marked
    + inferred(before, shape, levee_height, :left)
    + inferred(before, shape, levee_height, :right)
    + rises(shape, levee_height).map(levee => shape.points[levee.peak])
    + [overbank.highest(shape, levee_height, :left), overbank.highest(shape, levee_height, :right)]
}

// A crest may be inside the banks, so it's the channel's lowest point that divides the sides.
fn side_of(shape: Ground, point: Point) -> Side {
  claim shape.points.has(point)

  at = shape.points.find(point) else panic("a marked crest is a point of the ground")
  low = shape.channel_low() else panic("a resurveyed section has a point at each bank")
  if at <= low { :left } else { :right }
}

// A levee that has sunk may no longer stand out. So if something behind it now stands out more, the
// top of what's left of the levee is a crest too.
fn inferred(before: Ground, shape: Ground, levee_height: LeveeHeight, side: Side) -> List<Point> {
  claim result.size > 0 and every point in result { shape.points.has(point) }

  points = overbank.side_points(shape, levee_height, side)
  best = points[overbank.most_prominent(points)]
  site = sunken.site_of_tallest(before, levee_height, side) else return [best]
  if site.has(best) { return [best] }
  remains = site.highest(points) else return [best]
  [best, remains]
}
