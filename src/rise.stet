// The rises that are tall enough to count as levees, whether or not anyone marked them.
import ./ground { Ground, Point }
import ./interpolate
import ./number { Exact7, Number }
import ./side { Side }

pub type LeveeHeight = Exact7 where it > 0, "has to be above 0"

// These are positions among a section's points. Each foot is the first point, going that way from
// the peak, that's lower by the levee height or more.
pub data Rise { side: Side, left_foot: Size, peak: Size, right_foot: Size }

// The peak is at or outside its bank, or at or outside the peak of a levee that's inside that bank.
pub spec fn is_rise(shape: Ground, height: LeveeHeight, rise: Rise) -> Bool {
  if not stands_out(shape, height, rise) { return false }

  station = shape.points[rise.peak].station
  rise.side.is_outside(station, rise.side.bank(shape)) or any inner: Rise {
    inner.side == rise.side
      and is_inner_levee(shape, height, inner)
      and rise.side.is_outside(station, shape.points[inner.peak].station)
  }
}

// The peak is inside the banks, on its side of the channel's lowest point, and above the land.
spec fn is_inner_levee(shape: Ground, height: LeveeHeight, rise: Rise) -> Bool {
  stands_out(shape, height, rise)
    and shape.left_bank < shape.points[rise.peak].station < shape.right_bank
    and shape.channel_low() is some(low)
    and (if rise.side == :left { rise.peak < low } else { rise.peak > low })
    and is_above_land(shape, height, rise.side, rise.peak)
}

// Going away from the river, the ground is the levee height lower at or outside the bank, before
// it's anywhere higher.
spec fn is_above_land(shape: Ground, height: LeveeHeight, side: Side, peak: Size) -> Bool {
  opaque
  if peak >= shape.points.size { return false }

  top = shape.points[peak].elevation
  match side {
    :left => any at in 0..peak {
      is_low_outside(shape, side, at, top - height)
        and every between in at + 1..peak { shape.points[between].elevation <= top }
    }
    :right => any at in peak + 1..shape.points.size {
      is_low_outside(shape, side, at, top - height)
        and every between in peak + 1..at { shape.points[between].elevation <= top }
    }
  }
}

// The ground falls to each foot without getting any higher than the peak. Toward the river it
// doesn't even get as high, so a level top has just one peak.
spec fn stands_out(shape: Ground, height: LeveeHeight, rise: Rise) -> Bool {
  if not (rise.left_foot < rise.peak < rise.right_foot < shape.points.size) { return false }

  top = shape.points[rise.peak]
  top.elevation - shape.points[rise.left_foot].elevation >= height
    and top.elevation - shape.points[rise.right_foot].elevation >= height
    and (every at in rise.left_foot + 1..rise.right_foot {
      0 <= top.elevation - shape.points[at].elevation < height
    })
    and match rise.side {
      :left => every at in rise.peak + 1..rise.right_foot {
        shape.points[at].elevation < top.elevation
      }
      :right => every at in rise.left_foot + 1..rise.peak {
        shape.points[at].elevation < top.elevation
      }
    }
}

// The point is the rise's peak, or comes before one of its falls.
pub spec fn is_on_rise(shape: Ground, rise: Rise, point: Point) -> Bool {
  any at in rise.left_foot + 1..rise.right_foot { shape.points.get(at) == point }
}

// The position is behind the peak, and once the ground has fallen by the levee height, it doesn't
// climb on the way there.
pub spec fn is_on_back_slope(shape: Ground, rise: Rise, at: Size) -> Bool {
  if not (rise.left_foot < rise.peak < rise.right_foot < shape.points.size) { return false }

  match rise.side {
    :left => at < rise.peak and every step in at..rise.left_foot {
      shape.points[step].elevation <= shape.points[step + 1].elevation
    }
    :right => rise.peak < at < shape.points.size and every step in rise.right_foot..at {
      shape.points[step + 1].elevation <= shape.points[step].elevation
    }
  }
}

// The station is on the rise's back slope, or anywhere nearer the river.
pub spec fn is_not_behind(shape: Ground, rise: Rise, station: Number) -> Bool {
  any at in 0..shape.points.size {
    is_on_back_slope(shape, rise, at) and match rise.side {
      :left => station >= shape.points[at].station
      :right => station <= shape.points[at].station
    }
  }
}

pub spec fn is_peak(shape: Ground, height: LeveeHeight, point: Point) -> Bool {
  any rise: Rise {
    is_rise(shape, height, rise) and shape.points[rise.peak] == point
  }
}

pub spec fn keeps_peaks(shape: Ground, height: LeveeHeight, kept: [Point]) -> Bool {
  every rise: Rise {
    if is_rise(shape, height, rise) { kept.has(shape.points[rise.peak]) }
  }
}

pub fn Rise.has(self, shape: Ground, point: Point) -> Bool {
  require @left_foot < @right_foot < shape.points.size
  claim result == is_on_rise(shape, self, point)

  shape.points[@left_foot + 1..@right_foot].has(point)
}

pub fn rises(shape: Ground, height: LeveeHeight) -> List<Rise> {
  claim every rise in result { is_rise(shape, height, rise) }
  claim every rise: Rise {
    if is_rise(shape, height, rise) { result.has(rise) }
  }

  (left_bank, right_bank) = (crest_bank(shape, height, :left), crest_bank(shape, height, :right))
  var found = List<Rise>()
  for peak, top in shape.points {
    invariant every rise: Rise {
      if is_rise(shape, height, rise) and rise.peak < peak { found.has(rise) }
    }

    if top.station <= left_bank and rise_at(shape, height, :left, peak) is some(rise) {
      found.push(rise)
    }

    if top.station >= right_bank and rise_at(shape, height, :right, peak) is some(rise) {
      found.push(rise)
    }
  }

  found
}

// The station that counts as a side's bank when its crests are inferred. That's the peak of the
// innermost levee inside the bank, if there is one.
pub fn crest_bank(shape: Ground, height: LeveeHeight, side: Side) -> Number {
  claim every rise: Rise {
    if rise.side == side and stands_out(shape, height, rise) {
      is_rise(shape, height, rise) == side.is_outside(shape.points[rise.peak].station, result)
    }
  }

  var innermost = side.bank(shape)
  low = shape.channel_low() else return innermost
  for peak, top in shape.points {
    invariant side.is_outside(side.bank(shape), innermost)

    invariant every inner: Rise {
      if inner.side == side and inner.peak < peak and is_inner_levee(shape, height, inner) {
        side.is_outside(shape.points[inner.peak].station, innermost)
      }
    }

    is_on_side = if side == :left { peak < low } else { peak > low }
    if is_on_side
        and shape.left_bank < top.station < shape.right_bank
        and not side.is_outside(top.station, innermost)
        and rise_at(shape, height, side, peak) is some(levee)
        and falls_outside(shape, height, side, levee.peak) {
      innermost = top.station
    }
  }

  innermost
}

fn falls_outside(shape: Ground, height: LeveeHeight, side: Side, peak: Size) -> Bool {
  require peak < shape.points.size
  claim result == is_above_land(shape, height, side, peak)

  top = shape.points[peak].elevation
  if side == :left {
    for at in reverse 0..peak {
      if is_low_outside(shape, side, at, top - height) { return true }
      if shape.points[at].elevation > top { return false }
    }
  } else {
    for at in peak + 1..shape.points.size {
      if is_low_outside(shape, side, at, top - height) { return true }
      if shape.points[at].elevation > top { return false }
    }
  }

  false
}

// It looks toward the river first. Level ground stops that at once, so a long plain is no slower.
fn rise_at(shape: Ground, height: LeveeHeight, side: Side, peak: Size) -> Rise? {
  require peak < shape.points.size
  claim if result is some(rise) {
    stands_out(shape, height, rise) and rise.side == side and rise.peak == peak
  }

  claim every rise: Rise {
    if stands_out(shape, height, rise) and rise.side == side and rise.peak == peak {
      result == rise
    }
  }

  inner = try foot(shape.points, height, side, peak, is_toward_river: true)
  outer = try foot(shape.points, height, side, peak, is_toward_river: false)
  Rise { side, left_foot: min(inner, outer), peak, right_foot: max(inner, outer) }
}

// Returns none if the ground climbs again, or ends, before it has fallen by the levee height.
fn foot(
  points: [Point],
  height: LeveeHeight,
  side: Side,
  peak: Size,
  is_toward_river: Bool,
) -> Size? {
  require peak < points.size

  top = points[peak].elevation
  at = if (side == :left) == is_toward_river {
    peak
      + 1
      + (try points[peak + 1..].find_where(
        point => ends_slope(top - point.elevation, height, is_toward_river)
      ))
  } else {
    try points[..peak].find_last_where(
      point => ends_slope(top - point.elevation, height, is_toward_river)
    )
  }

  if top - points[at].elevation >= height { at } else { none }
}

fn ends_slope(fall: Exact7, height: LeveeHeight, is_toward_river: Bool) -> Bool {
  fall >= height or fall < 0 or (fall == 0 and is_toward_river)
}

// Whether the ground is down to `level` at or outside the bank, either at this point or where the
// line from it toward the river crosses the bank. An old bank needn't have a point of its own.
fn is_low_outside(shape: Ground, side: Side, at: Size, level: Exact7) -> Bool {
  require at < shape.points.size

  (point, limit) = (shape.points[at], side.bank(shape))
  if not side.is_outside(point.station, limit) { return false }
  if point.elevation <= level { return true }

  next = shape.points.get(if side == :left { at + 1 } else { at - 1 }) else return false
  (left, right) = if side == :left { (point, next) } else { (next, point) }
  left.station < limit < right.station and interpolate.upper_bound(left, right, limit) <= level
}
