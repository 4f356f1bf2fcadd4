// One straight leg of a section's line on the map. Nothing here is rounded but the final station,
// so a tie is a real tie, and a shot that's just at the limit is within it.
import big { Integer }
import ./number { Coordinate, Distance, Exact7, Number }

pub data Position { northing: Coordinate, easting: Coordinate }

pub data Corner { station: Number, position: Position }

// A line's first leg runs back past its start, and its last one runs on past its end.
pub data Leg { start: Corner, end: Corner, runs_back: Bool, runs_on: Bool }

// Lengths on the map are worked in thousandths. This many of an Exact7's units make one.
const units_per_thousandth = 10_000
const units_per_hundredth = 100_000

// The way from one position to another, in thousandths.
data Offset { north: i128, east: i128 }

fn offset(from: Position, to: Position) -> Offset {
  Offset { north: (to.northing - from.northing).units, east: (to.easting - from.easting).units }
}

fn Offset.dot(self, other: Offset) -> i128 { @north * other.north + @east * other.east }

fn Offset.cross(self, other: Offset) -> i128 { @north * other.east - @east * other.north }

fn Leg.course(self) -> Offset { offset(@start.position, @end.position) }

// Whether its length on the map is from half to twice its difference in stations.
pub fn Leg.has_likely_length(self) -> Bool {
  on_map = @course().dot(@course()) * units_per_thousandth * units_per_thousandth
  span = i128((@end.station - @start.station).units)
  span * span <= 4 * on_map and on_map <= 4 * span * span
}

// The place on a leg that's nearest to a shot. It's `part / whole` of the way along, where `whole`
// is the square of the leg's length. The shot is `aside` from the leg and `ahead` of that place,
// and both of those have been multiplied by the length, to keep them whole.
pub type Foot { leg: Leg, part: i128, whole: i128, aside: i128, ahead: i128 }

pub fn Leg.foot(self, shot: Position) -> Foot {
  (course, to_shot) = (@course(), offset(@start.position, shot))
  (along, whole) = (course.dot(to_shot), course.dot(course))
  part = if along < 0 and not @runs_back {
    0
  } else if along > whole and not @runs_on {
    whole
  } else {
    along
  }

  Foot { leg: self, part, whole, aside: course.cross(to_shot), ahead: along - part }
}

fn product(a: i128, b: i128) -> Integer { Integer.from_i128(a).mul(Integer.from_i128(b)) }

// The square of the distance to the shot, multiplied by `whole` and by `scale`.
fn Foot.miss(self, scale: i128) -> Integer {
  product(@aside, @aside).add(product(@ahead, @ahead)).mul(Integer.from_i128(scale))
}

pub fn Foot.is_nearer_than(self, other: Foot) -> Bool {
  @miss(other.whole).compare(other.miss(@whole)) < 0
}

pub fn Foot.is_within(self, limit: Distance) -> Bool {
  // Most legs are nowhere near the shot, and this rules them out without any big numbers.
  most = i128(limit.units)
  course = @leg.course()
  over_length = course.north.abs() + course.east.abs()
  if max(@aside.abs(), @ahead.abs()) * units_per_thousandth > most * over_length { return false }

  @miss(units_per_thousandth * units_per_thousandth).compare(product(most * most, @whole)) <= 0
}

// The station that's in proportion along the leg, rounded to hundredths.
pub fn Foot.station(self) -> Exact7 {
  (start, end) = (@leg.start.station.units, @leg.end.station.units)
  hundredths = product(start, @whole - @part)
      .add(product(end, @part))
      .div_rounded(product(@whole, units_per_hundredth), :half_even)
    else panic("a leg has a length")
  Exact7.units(units_per_hundredth * (hundredths.to_int() else panic("a leg's length is likely")))
}
