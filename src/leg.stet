// One straight leg of a section's line on the map. Nothing here is rounded but the final station,
// so a tie is a real tie, and a shot that's just at the limit is within it.
part proofs/leg

import big { Integer }
import ./number { Coordinate, Distance, Exact7, Number }
import ./ratio { Ratio }

pub data Position { northing: Coordinate, easting: Coordinate }

pub data Corner { station: Number, position: Position }

// A line's first leg runs back past its start, and its last one runs on past its end.
pub data Leg { start: Corner, end: Corner, runs_back: Bool, runs_on: Bool }
  where start.position != end.position

// Whether the place that's `way` of the way from its start to its end is on the leg.
pub spec fn Leg.reaches(self, way: Ratio) -> Bool {
  way.bottom > 0 and (way.top >= 0 or @runs_back) and (way.top <= way.bottom or @runs_on)
}

// The square of the distance from that place to a shot, in thousandths.
pub spec fn Leg.squared_distance(self, way: Ratio, shot: Position) -> Ratio {
  opaque

  claim way.bottom <= 0 or result.bottom > 0

  (start, end) = (@start.position, @end.position)
  north = way.bottom * (shot.northing.units - start.northing.units)
    - way.top * (end.northing.units - start.northing.units)
  east = way.bottom * (shot.easting.units - start.easting.units)
    - way.top * (end.easting.units - start.easting.units)
  Ratio { top: north * north + east * east, bottom: way.bottom * way.bottom }
}

// The square of a limit, in thousandths.
pub spec fn squared(limit: Distance) -> Ratio {
  Ratio { top: limit.units * limit.units, bottom: 100_000_000 }
}

// Lengths on the map are worked in thousandths. This many of an Exact7's units make one.
const units_per_thousandth = 10_000
const units_per_hundredth = 100_000

// The way from one position to another, in thousandths.
data Offset { north: i128, east: i128 }

fn offset(from: Position, to: Position) -> Offset {
  Offset { north: (to.northing - from.northing).units, east: (to.easting - from.easting).units }
}

fn Offset.dot(self, other: Offset) -> i128 { @north * other.north + @east * other.east }

fn Offset.cross(self, other: Offset) -> i128 { @north * other.east - @east * other.north }

fn Leg.course(self) -> Offset { offset(@start.position, @end.position) }

// Whether two corners are from half to twice as far apart on the map as their stations are.
pub fn is_likely_length(start: Corner, end: Corner) -> Bool {
  course = offset(start.position, end.position)
  on_map = course.dot(course) * units_per_thousandth * units_per_thousandth
  span = i128((end.station - start.station).units)
  span * span <= 4 * on_map and on_map <= 4 * span * span
}

// The place on a leg that's nearest to a shot. It's `part / whole` of the way along, where `whole`
// is the square of the leg's length. The shot is `aside` from the leg and `ahead` of that place,
// and both of those have been multiplied by the length, to keep them whole.
pub type Foot {
  pub readonly leg: Leg,
  pub readonly shot: Position,
  part: i128,
  whole: i128,
  aside: i128,
  ahead: i128,
}
  claim @whole > 0 and @whole == @leg.course().dot(@leg.course())
  claim @squared_distance() == squared_miss(@aside, @ahead, @whole)

spec fn squared_miss(aside: Int, ahead: Int, whole: Int) -> Ratio {
  opaque
  Ratio { top: (aside * aside + ahead * ahead) * whole, bottom: whole * whole }
}

pub spec fn Foot.way(self) -> Ratio { Ratio { top: @part, bottom: @whole } }

pub spec fn Foot.squared_distance(self) -> Ratio { @leg.squared_distance(@way(), @shot) }

pub fn Leg.foot(self, shot: Position) -> Foot {
  claim result.leg == self and result.shot == shot and @reaches(result.way())
  claim every way: Ratio {
    if @reaches(way) {
      result.squared_distance().is_at_most(@squared_distance(way, shot))
    }
  }

  (course, to_shot) = (@course(), offset(@start.position, shot))
  (along, whole) = (course.dot(to_shot), course.dot(course))
  part = if along < 0 and not @runs_back {
    0
  } else if along > whole and not @runs_on {
    whole
  } else {
    along
  }

  (aside, ahead) = (course.cross(to_shot), along - part)
  proof foot_is_measured(self, shot, part, whole, along, aside, ahead)
  prove every way: Ratio {
    if @reaches(way) {
      @squared_distance(Ratio { top: part, bottom: whole }, shot)
        .is_at_most(@squared_distance(way, shot))
    }
  } by {
    foot_is_nearest(self, shot, part, whole, along, aside, way)
  }

  Foot { leg: self, shot, part, whole, aside, ahead }
}

fn product(a: i128, b: i128) -> Integer { Integer.from_i128(a).mul(Integer.from_i128(b)) }

// The square of the distance to the shot, multiplied by `whole` and by `scale`.
fn Foot.miss(self, scale: i128) -> Integer {
  claim result.value() == (@aside * @aside + @ahead * @ahead) * scale

  product(@aside, @aside).add(product(@ahead, @ahead)).mul(Integer.from_i128(scale))
}

pub fn Foot.is_nearer_than(self, other: Foot) -> Bool {
  claim result == not other.squared_distance().is_at_most(@squared_distance())

  proof compares_misses(self, other)
  @miss(other.whole).compare(other.miss(@whole)) < 0
}

pub fn Foot.is_within(self, limit: Distance) -> Bool {
  claim result == @squared_distance().is_at_most(squared(limit))

  // Most legs are nowhere near the shot, and this rules them out without any big numbers.
  most = i128(limit.units)
  course = @leg.course()
  over_length = course.north.abs() + course.east.abs()
  proof compares_with_limit(self, limit)
  proof far_is_beyond(@aside, @ahead, course.north, course.east, most)
  if max(@aside.abs(), @ahead.abs()) * units_per_thousandth > most * over_length { return false }

  @miss(units_per_thousandth * units_per_thousandth).compare(product(most * most, @whole)) <= 0
}

// The station that's in proportion along the leg, rounded to hundredths.
pub fn Foot.station(self) -> Exact7 {
  claim result.units % 100_000 == 0
  claim {
    (start, end, way) = (@leg.start.station.units, @leg.end.station.units, @way())
    error = (result.units - start) * way.bottom - (end - start) * way.top
    -50_000 * way.bottom <= error <= 50_000 * way.bottom
  }

  (start, end) = (@leg.start.station.units, @leg.end.station.units)
  hundredths = product(start, @whole - @part)
      .add(product(end, @part))
      .div_rounded(product(@whole, units_per_hundredth), :half_even)
    else panic("a leg has a length")
  Exact7.units(units_per_hundredth * (hundredths.to_int() else panic("a leg's length is likely")))
}
