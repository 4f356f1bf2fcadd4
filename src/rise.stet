// The rises that are tall enough to count as levees, whether or not anyone marked them.
import ./crest { Side }
import ./ground { Ground, Point }
import ./number { Exact7, Number }

pub type LeveeHeight = Exact7 where it > 0, "has to be above 0"

// These are positions among a section's points. Each foot is the first point, going that way from
// the peak, that's lower by the levee height or more.
pub data Rise { side: Side, left_foot: Size, peak: Size, right_foot: Size }

// The peak is at or outside its bank, and the ground falls to each foot without getting any higher.
// Toward the river it doesn't even get as high, so a level top has just one peak.
pub spec fn is_rise(shape: Ground, height: LeveeHeight, rise: Rise) -> Bool {
  if not (rise.left_foot < rise.peak < rise.right_foot < shape.points.size) { return false }

  top = shape.points[rise.peak]
  (match rise.side {
    :left => top.station <= shape.left_bank
    :right => top.station >= shape.right_bank
  })
    and top.elevation - shape.points[rise.left_foot].elevation >= height
    and top.elevation - shape.points[rise.right_foot].elevation >= height
    and (every at in rise.left_foot + 1..rise.right_foot {
      0 <= top.elevation - shape.points[at].elevation < height
    })
    and match rise.side {
      :left => every at in rise.peak + 1..rise.right_foot {
        shape.points[at].elevation < top.elevation
      }
      :right => every at in rise.left_foot + 1..rise.peak {
        shape.points[at].elevation < top.elevation
      }
    }
}

// The point is the rise's peak, or comes before one of its falls.
pub spec fn is_on_rise(shape: Ground, rise: Rise, point: Point) -> Bool {
  any at in rise.left_foot + 1..rise.right_foot { shape.points.get(at) == point }
}

// The position is behind the peak, and once the ground has fallen by the levee height, it doesn't
// climb on the way there.
pub spec fn is_on_back_slope(shape: Ground, rise: Rise, at: Size) -> Bool {
  if not (rise.left_foot < rise.peak < rise.right_foot < shape.points.size) { return false }

  match rise.side {
    :left => at < rise.peak and every step in at..rise.left_foot {
      shape.points[step].elevation <= shape.points[step + 1].elevation
    }
    :right => rise.peak < at < shape.points.size and every step in rise.right_foot..at {
      shape.points[step + 1].elevation <= shape.points[step].elevation
    }
  }
}

// The station is on the rise's back slope, or anywhere nearer the river.
pub spec fn is_not_behind(shape: Ground, rise: Rise, station: Number) -> Bool {
  any at in 0..shape.points.size {
    is_on_back_slope(shape, rise, at) and match rise.side {
      :left => station >= shape.points[at].station
      :right => station <= shape.points[at].station
    }
  }
}

pub spec fn is_peak(shape: Ground, height: LeveeHeight, point: Point) -> Bool {
  any rise: Rise {
    is_rise(shape, height, rise) and shape.points[rise.peak] == point
  }
}

pub spec fn keeps_peaks(shape: Ground, height: LeveeHeight, kept: [Point]) -> Bool {
  every rise: Rise {
    if is_rise(shape, height, rise) { kept.has(shape.points[rise.peak]) }
  }
}

pub fn Rise.has(self, shape: Ground, point: Point) -> Bool {
  require @left_foot < @right_foot < shape.points.size
  claim result == is_on_rise(shape, self, point)

  shape.points[@left_foot + 1..@right_foot].has(point)
}

pub fn rises(shape: Ground, height: LeveeHeight) -> List<Rise> {
  claim every rise in result { is_rise(shape, height, rise) }
  claim every rise: Rise {
    if is_rise(shape, height, rise) { result.has(rise) }
  }

  var found = List<Rise>()
  for peak in 0..shape.points.size {
    invariant every rise: Rise {
      if is_rise(shape, height, rise) and rise.peak < peak { found.has(rise) }
    }

    if rise_at(shape, height, :left, peak) is some(rise) { found.push(rise) }
    if rise_at(shape, height, :right, peak) is some(rise) { found.push(rise) }
  }

  found
}

// It looks toward the river first. Level ground stops that at once, so a long plain is no slower.
fn rise_at(shape: Ground, height: LeveeHeight, side: Side, peak: Size) -> Rise? {
  require peak < shape.points.size
  claim if result is some(rise) { is_rise(shape, height, rise) }
  claim every rise: Rise {
    if is_rise(shape, height, rise) and rise.side == side and rise.peak == peak { result == rise }
  }

  station = shape.points[peak].station
  is_inside = if side == :left { station > shape.left_bank } else { station < shape.right_bank }
  if is_inside { return none }

  inner = try foot(shape.points, height, side, peak, is_toward_river: true)
  outer = try foot(shape.points, height, side, peak, is_toward_river: false)
  Rise { side, left_foot: min(inner, outer), peak, right_foot: max(inner, outer) }
}

// Returns none if the ground climbs again, or ends, before it has fallen by the levee height.
fn foot(
  points: [Point],
  height: LeveeHeight,
  side: Side,
  peak: Size,
  is_toward_river: Bool,
) -> Size? {
  require peak < points.size

  top = points[peak].elevation
  at = if (side == :left) == is_toward_river {
    peak
      + 1
      + (try points[peak + 1..].find_where(
        point => ends_slope(top - point.elevation, height, is_toward_river)
      ))
  } else {
    try points[..peak].find_last_where(
      point => ends_slope(top - point.elevation, height, is_toward_river)
    )
  }

  if top - points[at].elevation >= height { at } else { none }
}

fn ends_slope(fall: Exact7, height: LeveeHeight, is_toward_river: Bool) -> Bool {
  fall >= height or fall < 0 or (fall == 0 and is_toward_river)
}
