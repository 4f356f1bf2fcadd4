// How a section gets its rows in the table of crests. A resurveyed one gets them in three steps:
// 1. Each side has its marked crests, or if there are none, the ones that are inferred for it.
// 2. Each rise that none of those is on gets a row at its peak.
// 3. On a side with no mark, each old rise that no row stands for gets one at what's left of it.
// Any other section has no marks and nothing that has sunk, so it takes just the first two.
import ./ground { Ground, Point }
import ./overbank
import ./rise { LeveeHeight, Rise, is_not_behind, is_on_rise, is_peak, is_rise, keeps_peaks, rises }
import ./side { Side }
import ./sunken

// A crest is marked if the survey says that it is one, and is otherwise inferred from the ground.
pub data Crest { side: Side, point: Point, is_marked: Bool }

// `before` is the section's old ground, and the `marked` crests are points of its new `shape`.
pub fn of_resurveyed(
  before: Ground,
  shape: Ground,
  marked: [Point],
  levee_height: LeveeHeight,
) -> List<Crest> {
  claim are_crests_of(shape, marked, result)
  claim covers_rises(shape, levee_height, result)
  claim covers_old_rises(before, marked, levee_height, result)
  claim every each in result { not each.is_marked or marked.has(each.point) }

  chief = marked_or_inferred(before, shape, marked, levee_height, :left)
    + marked_or_inferred(before, shape, marked, levee_height, :right)
  prove are_crests_of(shape, marked, chief)
  standing = with_rises(shape, levee_height, chief)

  // The first two steps make up no other row.
  prove every each in standing {
    marked.has(each.point)
      or inferred(before, shape, levee_height, each.side).has(each.point)
      or is_peak(shape, levee_height, each.point)
  }

  in_order(with_sunken_rises(before, shape, marked, levee_height, standing))
}

pub fn of_unsurveyed(shape: Ground, levee_height: LeveeHeight) -> List<Crest> {
  claim are_crests_of(shape, [], result)
  claim covers_rises(shape, levee_height, result)
  claim every each in result {
    not each.is_marked
      and (each.point == overbank.tallest(shape, levee_height, each.side)
        or is_peak(shape, levee_height, each.point))
  }

  chief = [
    unmarked(:left, overbank.tallest(shape, levee_height, :left)),
    unmarked(:right, overbank.tallest(shape, levee_height, :right)),
  ]
  in_order(with_rises(shape, levee_height, chief))
}

// Every point of a resurveyed section that is or may be a crest. Inferring can be wrong, and marks
// can miss an old levee. So besides the section's `rows`, this has what would be inferred with no
// marks, every rise's peak, and the highest ground on each side.
pub fn candidates(
  before: Ground,
  shape: Ground,
  rows: [Crest],
  levee_height: LeveeHeight,
) -> List<Point> {
  claim every each in rows { result.has(each.point) }
  claim every point in inferred(before, shape, levee_height, :left) { result.has(point) }
  claim every point in inferred(before, shape, levee_height, :right) { result.has(point) }
  claim keeps_peaks(shape, levee_height, result)

  var found = rows.map(each => each.point)
  for side in Side.all {
    found.append(inferred(before, shape, levee_height, side))
    found.push(overbank.highest(shape, levee_height, side))
  }

  found + rises(shape, levee_height).map(levee => shape.points[levee.peak])
}

// Step 1, for one side.
fn marked_or_inferred(
  before: Ground,
  shape: Ground,
  marked: [Point],
  levee_height: LeveeHeight,
  side: Side,
) -> List<Crest> {
  claim result.size > 0
  claim every each in result {
    each.side == side
      and shape.points.has(each.point)
      and (if each.is_marked {
        marked.has(each.point)
      } else {
        inferred(before, shape, levee_height, side).has(each.point)
      })
  }

  claim every point in marked {
    if side_of(shape, point) == side {
      any each in result { each.point == point }
    }
  }

  on_side = marked.filter(point => side_of(shape, point) == side)
  if on_side.is_empty() {
    return inferred(before, shape, levee_height, side).map(point => unmarked(side, point))
  }

  on_side.map(point => Crest { side, point, is_marked: true })
}

// A crest may be inside the banks, so it's the channel's lowest point that divides the sides.
fn side_of(shape: Ground, point: Point) -> Side {
  claim shape.points.has(point)

  at = shape.points.find(point) else panic("a marked crest is a point of the ground")
  low = shape.channel_low() else panic("a resurveyed section has a point at each bank")
  if at <= low { :left } else { :right }
}

// The side's tallest point. If that's behind the levee that used to be the tallest, the levee has
// sunk, and the top of what's left of it is a crest too.
fn inferred(before: Ground, shape: Ground, levee_height: LeveeHeight, side: Side) -> List<Point> {
  claim result.size > 0 and every point in result { shape.points.has(point) }

  points = overbank.side_points(shape, levee_height, side)
  tallest = points[overbank.find_tallest(points)]
  site = sunken.site_of_tallest(before, levee_height, side) else return [tallest]
  if site.has(tallest) { return [tallest] }
  remains = site.highest(points) else return [tallest]
  [tallest, remains]
}

// Step 2.
fn with_rises(shape: Ground, levee_height: LeveeHeight, listed: [Crest]) -> List<Crest> {
  claim covers_rises(shape, levee_height, result)
  claim every each in listed { result.has(each) }
  claim every each in result {
    listed.has(each)
      or (shape.points.has(each.point)
        and is_peak(shape, levee_height, each.point)
        and not each.is_marked)
  }

  unlisted =
    rises(shape, levee_height).filter(levee => not listed.any(each => levee.has(shape, each.point)))
  listed + unlisted.map(levee => unmarked(levee.side, shape.points[levee.peak]))
}

// Step 3. Each old rise is judged by the `listed` rows alone, so two that have sunk may each get
// one.
fn with_sunken_rises(
  before: Ground,
  shape: Ground,
  marked: [Point],
  levee_height: LeveeHeight,
  listed: [Crest],
) -> List<Crest> {
  proved require every each in listed { not each.is_marked or marked.has(each.point) }
  claim covers_old_rises(before, marked, levee_height, result)
  claim every each in listed { result.has(each) }
  claim every each in result {
    listed.has(each) or (shape.points.has(each.point) and not each.is_marked)
  }

  var found = copy listed
  old_rises = rises(before, levee_height)
  for at, levee in old_rises {
    invariant every each in listed { found.has(each) }
    invariant every done in 0..at { is_covered(before, marked, old_rises[done], found) }

    on_side = listed.filter(each => each.side == levee.side)
    site = sunken.site_of_rise(before, levee)
    if on_side.any(each => each.is_marked or site.has(each.point)) { continue }
    remains = site.remains_of_rise(shape, levee_height, before.points[levee.peak].station)
    found.push_unique(unmarked(levee.side, remains))
  }

  found
}

fn unmarked(side: Side, point: Point) -> Crest { Crest { side, point, is_marked: false } }

// A side at a time, from left to right.
fn in_order(found: [Crest]) -> List<Crest> {
  claim every each in found { result.has(each) }
  claim every each in result { found.has(each) }

  found.sorted_by(each => (each.side == :right, each.point.station))
}

// The list has every marked point and a crest on each side, and they're all points of the ground.
pub spec fn are_crests_of(shape: Ground, marked: [Point], found: [Crest]) -> Bool {
  (every point in marked {
    any each in found { each.point == point }
  })
    and (every side: Side {
      any each in found { each.side == side }
    })
    and every each in found { shape.points.has(each.point) }
}

pub spec fn covers_rises(shape: Ground, levee_height: LeveeHeight, found: [Crest]) -> Bool {
  every levee: Rise {
    if is_rise(shape, levee_height, levee) {
      any each in found { is_on_rise(shape, levee, each.point) }
    }
  }
}

// Each old rise's side has a marked crest, or one that's where the rise stood or nearer the river.
pub spec fn covers_old_rises(
  before: Ground,
  marked: [Point],
  levee_height: LeveeHeight,
  found: [Crest],
) -> Bool {
  every levee: Rise {
    if is_rise(before, levee_height, levee) { is_covered(before, marked, levee, found) }
  }
}

spec fn is_covered(before: Ground, marked: [Point], levee: Rise, found: [Crest]) -> Bool {
  any each in found {
    each.side == levee.side
      and (marked.has(each.point) or is_not_behind(before, levee, each.point.station))
  }
}
