// Thins a section to a limit on its points.
import ./ground { Ground, Point, Points }
import ./interpolate
import ./number { Exact7 }

// More points than the limit may never be removed.
pub data TooManyToKeep { needed: Int }

// Leaves out repeats of the `shots` first. It then keeps the points that may never be removed, and
// as many others as there's room for.
pub fn thin(shape: Ground, required: [Point], shots: [Point], limit: Size) -> Ground {
  // No required point, such as a crest, is removed, and neither is a point at a bank's station.
  claim if succeeds {
    result.left_bank == shape.left_bank
      and result.right_bank == shape.right_bank
      and every point in shape.points {
        if required.has(point)
            or point.station == shape.left_bank
            or point.station == shape.right_bank {
          result.points.has(point)
        }
      }
  }

  // The channel gets no shallower.
  claim if succeeds {
    every point in shape.points {
      if shape.left_bank <= point.station <= shape.right_bank {
        any kept in result.points {
          shape.left_bank <= kept.station <= shape.right_bank and kept.elevation <= point.elevation
        }
      }
    }
  }

  // It fits the limit, removes no more points than it has to, and makes none up.
  claim if succeeds { result.points.size == min(shape.points.size, limit) }
  claim if succeeds {
    every point in result.points { shape.points.has(point) }
  }

  claim if succeeds and shape.points.size <= limit { result == shape }

  // It gives up only if the points that have to stay don't fit.
  claim fails
    == (essential(without_repeats(shape, shots, limit), required).count(is_kept => is_kept) > limit)

  with_most_missed(without_repeats(shape, shots, limit), required, limit)
}

fn with_most_missed(shape: Ground, required: [Point], limit: Size) -> Ground {
  var keep = essential(shape, required)
  needed = keep.count(is_kept => is_kept)
  if needed > limit { fail TooManyToKeep { needed } }
  if shape.points.size <= limit { return shape }

  spec protected = keep
  for count in needed..limit {
    invariant keep.size == shape.points.size and keep.count(is_kept => is_kept) == count
    invariant every at in 0..keep.size {
      if protected[at] { keep[at] }
    }

    keep[most_missed(shape.points, keep)] = true
  }

  Ground { ..shape, points: flagged(shape.points, keep) }
}

// Leaves out repeated shots, until the section fits or there are no more. They add nothing to its
// shape, so they mustn't take the room of a point that does. One stays if the ground comes back to
// it and goes on from there, as at a floodwall's second foot.
fn without_repeats(shape: Ground, shots: [Point], limit: Size) -> Ground {
  claim result.left_bank == shape.left_bank and result.right_bank == shape.right_bank
  claim every point in shape.points { result.points.has(point) }
  claim every point in result.points { shape.points.has(point) }
  claim min(shape.points.size, limit) <= result.points.size <= shape.points.size
  claim if shape.points.size <= limit { result == shape }

  var kept: Points = [shape.points[0]], spare = shape.points.size - limit
  for at in 1..shape.points.size {
    invariant spare == kept.size + shape.points.size - at - limit
    invariant spare >= 0 or kept == shape.points[..at]

    (point, previous) = (shape.points[at], kept[kept.size - 1])
    is_inside_wall =
      previous.station == point.station and shape.points.get(at + 1)?.station == point.station
    is_repeat = point == previous or (is_inside_wall and kept.has(point))
    if spare > 0 and is_repeat and shots.has(point) { spare -= 1 } else { kept.push(point) }
  }

  Ground { ..shape, points: kept }
}

fn flagged(points: [Point], keep: [Bool]) -> List<Point> {
  require keep.size == points.size
  claim every at, point in points {
    if keep[at] { result.has(point) }
  }

  claim every point in result { points.has(point) }
  claim result.size == keep.count(is_kept => is_kept)

  var kept = List<Point>()
  for at, point in points {
    if keep[at] { kept.push(point) }
  }

  kept
}

// Flags the points that may never be removed. The two ends are among them.
fn essential(shape: Ground, required: [Point]) -> List<Bool> {
  low = shape.channel_low()
  List.filled_by(shape.points.size, at => {
    point = shape.points[at]
    is_end = at == 0 or at == shape.points.size - 1
    is_bank = point.station == shape.left_bank or point.station == shape.right_bank
    is_end or is_bank or low == at or required.has(point)
  })
}

// Of the points that aren't kept yet, returns the one that's farthest above or below the line
// through those that are. The first and last points have to be kept already.
fn most_missed(points: [Point], keep: [Bool]) -> Size {
  require keep.size == points.size and points.size > 0
  claim result < keep.size and not keep[result]

  var worst: Size? = none, worst_miss: Exact7 = -1, left = 0
  for right in 1..points.size {
    invariant left < right and every at in left + 1..right { not keep[at] }

    if not keep[right] { continue }
    for at in left + 1..right {
      miss = vertical_miss(points[left], points[right], points[at])
      if miss > worst_miss { (worst, worst_miss) = (at, miss) }
    }

    left = right
  }

  worst else panic("a section over its limit has a point left to keep")
}

fn vertical_miss(left: Point, right: Point, point: Point) -> Exact7 {
  // Between two points of a vertical wall, the line passes through each elevation on the way.
  on_line = if left.station == right.station {
    point.elevation.clamp(
      min(left.elevation, right.elevation),
      max(left.elevation, right.elevation),
    )
  } else {
    interpolate.nearest(left, right, point.station)
  }

  (point.elevation - on_line).abs()
}
