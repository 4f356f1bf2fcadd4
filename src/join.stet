// How each stretch meets the old ground. A step there gives away a wrong datum or stationing.
import ./ground { Ground, Points }
import ./interpolate
import ./number { Exact7, Number }

// `step` is how far the survey is above the old ground, or none if it's beyond it.
pub data Join { station: Number, step: Exact7? }

// The joins at a stretch's left and right ends.
pub fn ends(old_ground: Ground, stretch: Points) -> (Join, Join) {
  (
    join_at(old_ground, stretch, stretch[0].station),
    join_at(old_ground, stretch, stretch[stretch.size - 1].station),
  )
}

fn join_at(old_ground: Ground, stretch: Points, station: Number) -> Join {
  shot = ground.highest_at(stretch, station) else panic("a stretch has a shot at each end")
  before = interpolate.elevation_at(old_ground.points, station)
  Join { station, step: before.map(elevation => shot - elevation) }
}
