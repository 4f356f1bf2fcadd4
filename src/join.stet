// How each stretch meets the old ground. A step there gives away a wrong datum or stationing.
import ./ground { Ground, Point, Points }
import ./number { Exact7, Number }

// `step` is how far the survey is above the old ground, or none if it's beyond it.
pub data Join { station: Number, step: Exact7? }

// The joins at a stretch's left and right ends.
pub fn ends(old_ground: Ground, stretch: Points) -> (Join, Join) {
  (
    join_at(old_ground, stretch, stretch[0].station),
    join_at(old_ground, stretch, stretch[stretch.size - 1].station),
  )
}

fn join_at(old_ground: Ground, stretch: Points, station: Number) -> Join {
  shot = highest_at(stretch, station) else panic("a stretch has a shot at each end")
  Join { station, step: elevation_at(old_ground.points, station).map(before => shot - before) }
}

fn highest_at(points: [Point], station: Number) -> Number? {
  points.filter(point => point.station == station).map(point => point.elevation).max()
}

fn elevation_at(points: [Point], station: Number) -> Number? {
  if highest_at(points, station) is some(top) { return top }
  left = try points.last_where(point => point.station < station)
  right = try points.first_where(point => point.station > station)
  number.round_down_to_hundredths(ground.elevation_between(left, right, station, :floor))
}
