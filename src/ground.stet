// The shape of one slice across the river.
import ./layout { station_width }
import ./number { Number }

// A station is a distance across the slice, from its left.
pub data Point { station: Number, elevation: Number }

pub type Points = List<Point> where it.size > 0

pub spec fn has_point_at(points: [Point], station: Number) -> Bool {
  any point in points { point.station == station }
}

pub spec fn spans(points: [Point], station: Number) -> Bool {
  (any left in points { left.station <= station })
    and any right in points { right.station >= station }
}

// The points run from left to right, and two at one station make a vertical wall. The channel is
// the part from one bank's station to the other's.
pub data Ground { points: Points, left_bank: Number, right_bank: Number }

pub fn Ground.first_station(self) -> Number { @points[0].station }

pub fn Ground.last_station(self) -> Number { @points[@points.size - 1].station }

// Says what makes this an impossible shape, if anything does.
pub fn Ground.flaw(self) -> Text? {
  for at in 1..@points.size {
    (before, after) = (@points[at - 1].station, @points[at].station)
    if after < before {
      return "station {number.show(after)} comes after {number.show(before)}"
    }
  }

  if @left_bank > @right_bank { return "the left bank is to the right of the right bank" }
  if @left_bank < @first_station() or @right_bank > @last_station() {
    return "a bank lies beyond the end of the ground"
  }

  none
}

// Stretches the ground about its first point by `factor`, and raises it by `offset`. Returns none
// if a number leaves the range of a card.
pub fn Ground.adjusted(self, factor: Number, offset: Number) -> Ground? {
  claim if factor == 1 and offset == 0 { result == self }

  // Every point is raised by exactly the offset, and only a factor moves a station or a bank.
  claim if result is some(moved) {
    moved.points.size == @points.size and every at, point in @points {
      moved.points[at].elevation == point.elevation + offset
        and (factor != 1 or moved.points[at].station == point.station)
    }
  }

  claim if factor == 1 and result is some(moved) {
    moved.left_bank == @left_bank and moved.right_bank == @right_bank
  }

  if factor == 1 and offset == 0 { return self }
  origin = @first_station()
  var points = copy @points
  for edit point in points {
    point.station = try stretched(point.station, origin, factor)
    point.elevation = try number.in_range(point.elevation + offset)
  }

  Ground {
    points,
    left_bank: try stretched(@left_bank, origin, factor),
    right_bank: try stretched(@right_bank, origin, factor),
  }
}

fn stretched(station: Number, origin: Number, factor: Number) -> Number? {
  distance = try (station - origin).mul(factor, :half_even)
  number.in_range(try distance.checked_add(origin))
}

// The ground that `factor` would stretch to exactly this, or none if its stations don't fit a card.
pub fn Ground.unstretched(self, factor: Number) -> Ground? {
  // No factor moves the first station, so that has to fit as it is.
  origin = @first_station()
  if number.fit(origin, station_width) is none { return none }

  var points = copy @points
  for edit point in points {
    point.station = try unstretched(point.station, origin, factor)
  }

  Ground {
    points,
    left_bank: try unstretched(@left_bank, origin, factor),
    right_bank: try unstretched(@right_bank, origin, factor),
  }
}

fn unstretched(station: Number, origin: Number, factor: Number) -> Number? {
  distance = try (station - origin).mul_div_decimal(number.Exact7(1), factor, :half_even)
  stated = try number.round_to_fit(try distance.checked_add(origin), station_width)
  if stretched(stated, origin, factor) == station { stated } else { none }
}

// Rounds each station and bank that's too long for its field, as a surveyed station is rounded.
pub fn Ground.rounded(self) -> Ground {
  claim result.points.size == @points.size and every at, point in @points {
    result.points[at].elevation == point.elevation
      and is_rounding_of(point.station, result.points[at].station)
  }

  claim is_rounding_of(@left_bank, result.left_bank)
  claim is_rounding_of(@right_bank, result.right_bank)

  Ground {
    points: @points.map(point => Point { ..point, station: rounded_station(point.station) }),
    left_bank: rounded_station(@left_bank),
    right_bank: rounded_station(@right_bank),
  }
}

// A station that fits its field stays as it is, and no other moves by more than a half.
pub spec fn is_rounding_of(exact: Number, rounded: Number) -> Bool {
  -0.5 <= rounded - exact <= 0.5 and (rounded == exact or number.fit(exact, station_width) is none)
}

// One that no rounding would fit is left as it is, and is refused when the cards are written.
fn rounded_station(station: Number) -> Number {
  claim is_rounding_of(station, result)

  number.round_to_fit(station, station_width) else station
}

pub fn Ground.is_in_channel(self, point: Point) -> Bool {
  @left_bank <= point.station <= @right_bank
}

// The position of the channel's lowest point, or none if no point lies between the banks.
pub fn Ground.channel_low(self) -> Size? {
  claim if result is some(low) { low < @points.size and @is_in_channel(@points[low]) }
  claim every point in @points {
    if @is_in_channel(point) {
      result is some(low) and @points[low].elevation <= point.elevation
    }
  }

  var lowest: Size? = none
  for at, point in @points {
    if not @is_in_channel(point) { continue }
    if lowest is some(low) and @points[low].elevation <= point.elevation { continue }
    lowest = at
  }

  lowest
}

// The elevation of the highest point at a station, or none if there's no point there.
pub fn highest_at(points: [Point], station: Number) -> Number? {
  points.filter(point => point.station == station).map(point => point.elevation).max()
}
