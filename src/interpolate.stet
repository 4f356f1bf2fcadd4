// The ground at a station between two points. The line there seldom has an elevation of just seven
// places, and which way to round it depends on what it's for, so each use has a function here.
import ./ground { Point, has_point_at, spans }
import ./number { Number }

// For measuring how far a point is from the line, where neither way is the safe one.
pub fn nearest(left: Point, right: Point, station: Number) -> Number {
  on_line(left, right, station, :half_even)
}

// For asking whether the ground is down to a level. It's rounded up, so it's at or below a level of
// seven places just when the line itself is.
pub fn upper_bound(left: Point, right: Point, station: Number) -> Number {
  on_line(left, right, station, :ceiling)
}

// For the report: the highest point at the station, or else the line, rounded down to a hundredth.
// The seventh place is rounded down too, so the result is exactly that. It's none off either end.
pub fn elevation_at(points: [Point], station: Number) -> Number? {
  ground.highest_at(points, station) else down_to_hundredths(points, station, :floor)
}

// For the deck: a point on the line, or none if there's one at that station or it's off either end.
// It's rounded down like a shot, but from the nearest seventh place, so a line that's a hair under
// a hundredth keeps that hundredth. That can't lift it past a flood height, which has no more
// places.
pub fn new_point(points: [Point], station: Number) -> Point? {
  claim (result is not none) == (spans(points, station) and not has_point_at(points, station))
  claim if result is some(point) { point.station == station }

  if points.any(point => point.station == station) { return none }
  Point { station, elevation: try down_to_hundredths(points, station, :half_even) }
}

// The line between the points on either side of the station.
fn down_to_hundredths(points: [Point], station: Number, seventh_place: Round) -> Number? {
  left = try points.last_where(point => point.station < station)
  right = try points.first_where(point => point.station > station)
  number.round_down_to_hundredths(on_line(left, right, station, seventh_place))
}

fn on_line(left: Point, right: Point, station: Number, rounding: Round) -> Number {
  require left.station <= station <= right.station and left.station < right.station

  (part, whole) = (station - left.station, right.station - left.station)
  rise = (right.elevation - left.elevation).mul_div(part.units, whole.units, rounding)
    else panic("a part of the rise is no larger than all of it")
  left.elevation + rise
}
