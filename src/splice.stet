// Puts surveyed ground in place of the old.
import ./ground { Ground, Point, Points }
import ./number { Number }
import ./refusal { refuse }
import ./survey { Survey }

// A bank stays at its station unless the survey marks a new one. The result has a point at each
// bank, and at each of the `pinned` stations.
pub fn splice(old_ground: Ground, surveyed: Survey, pinned: [Number] = []) -> Ground {
  var points = copy old_ground.points
  for stretch in surveyed.stretches {
    check_channel_is_not_skipped(old_ground, stretch)
    points = replace_stretch(points, stretch)
  }

  spliced = Ground {
    points,
    left_bank: surveyed.left_bank else old_ground.left_bank,
    right_bank: surveyed.right_bank else old_ground.right_bank,
  }

  if spliced.flaw() is some(flaw) { refuse(flaw) }

  Ground {
    ..spliced,
    points: with_points_at(points, pinned + [spliced.left_bank, spliced.right_bank]),
  }
}

fn replace_stretch(points: [Point], stretch: Points) -> Points {
  spec first = stretch[0].station
  spec last = stretch[stretch.size - 1].station

  // The whole stretch goes in, and the old ground on either side of it stays.
  claim every point in stretch { result.has(point) }
  claim every point in points {
    if point.station < first or point.station > last { result.has(point) }
  }

  // No old point is left inside the stretch.
  claim if first <= last {
    every point in result {
      if first < point.station < last { stretch.has(point) }
    }
  }

  (start, end) = (stretch[0], stretch[stretch.size - 1])
  var joined = points.filter(point => point.station < start.station)
  if unsurveyed_wall(points, stretch, start) is some((outer, _)) and outer != start {
    joined.push(outer)
  }

  joined.extend(stretch)
  if unsurveyed_wall(points, stretch, end) is some((_, outer)) and outer != end {
    joined.push(outer)
  }

  joined + points.filter(point => point.station > end.station)
}

// If a stretch stops at an old vertical wall, and doesn't go up or down it, the wall has to keep
// its other end. This returns such a wall's first and last points.
fn unsurveyed_wall(points: [Point], stretch: [Point], end: Point) -> (Point, Point)? {
  wall = points.filter(point => point.station == end.station)
  if wall.size < 2 or stretch.count(point => point.station == end.station) > 1 { return none }
  (wall[0], wall[wall.size - 1])
}

// Adds a point at each station that has none. Each is worked out from the ground as it was given,
// and not from one that was just added, so that their rounding doesn't build up.
fn with_points_at(points: Points, stations: [Number]) -> Points {
  var all = copy points
  for station in stations {
    if point_between(points, station) is some(point) { all.push_unique(point) }
  }

  all.sorted_by(point => point.station)
}

// A point on the line of the ground, or none if there's one at that station or it's off the end.
fn point_between(points: [Point], station: Number) -> Point? {
  left = try points.last_where(point => point.station <= station)
  right = try points.first_where(point => point.station >= station)
  if left.station == station or right.station == station { return none }
  exact = ground.elevation_between(left, right, station)
  Point { station, elevation: number.round_down_to_hundredths(exact) }
}

// If the two levees were listed as one stretch, the line that joins them would fill in the river.
// This refuses one step that passes over the lowest point, across more than half of the channel's
// width and above half of its depth.
fn check_channel_is_not_skipped(old_ground: Ground, stretch: Points) {
  low = old_ground.points[old_ground.channel_low() else return]
  channel = old_ground.points.filter(point => old_ground.is_in_channel(point))
  top = channel.map(point => point.elevation).max() else panic("the lowest point is in the channel")
  for at in 1..stretch.size {
    (from, to) = (stretch[at - 1], stretch[at])
    crossed = min(to.station, old_ground.right_bank) - max(from.station, old_ground.left_bank)
    is_wide = crossed * 2 > old_ground.right_bank - old_ground.left_bank
    is_high = min(from.elevation, to.elevation) * 2 > low.elevation + top
    if from.station < low.station < to.station and is_wide and is_high {
      refuse(
        "the survey jumps over the channel, from station {number.show(from.station)} to "
          + "{number.show(to.station)}. Name each side in the stretch column, or add the river bed"
      )
    }
  }
}
