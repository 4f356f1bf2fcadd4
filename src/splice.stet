// Puts surveyed ground in place of the old.
import ./doubt
import ./ground { Ground, Point, Points, has_point_at, spans }
import ./interpolate
import ./number { Number }
import ./refusal { refuse }
import ./rules { has_its_banks, has_no_ground_at, is_bank, is_ground, is_on_end_wall }
import ./survey { Survey }
import ./wall

// A bank stays at its station unless the survey marks a new one. The result has a point at each
// bank, and at each of the `named` stations, which other cards depend on.
pub fn splice(old_ground: Ground, surveyed: Survey, named: [Number] = []) -> Ground {
  // Every stretch goes in whole, and the old ground that none of them covers stays.
  claim if succeeds {
    every point: Point {
      if is_ground(old_ground, surveyed, point) { result.points.has(point) }
    }
  }

  // There's nothing else, but the rest of a wall or a point where one is needed and there was none.
  claim if succeeds {
    every point in result.points {
      is_ground(old_ground, surveyed, point)
        or is_on_end_wall(old_ground, surveyed, point)
        or ((is_bank(result, point.station) or named.has(point.station))
          and has_no_ground_at(old_ground, surveyed, point.station))
    }
  }

  claim if succeeds { rules.stays_under_crests(surveyed, result.points) }
  claim if succeeds { rules.meets_old_ground(old_ground, surveyed) }
  claim if succeeds { has_its_banks(old_ground, surveyed, result) }
  claim if succeeds {
    every point in old_ground.points {
      if named.has(point.station) { has_point_at(result.points, point.station) }
    }
  }

  for stretch in surveyed.stretches {
    doubt.check_meets_old_ground(old_ground, stretch)
    doubt.check_channel_is_not_skipped(old_ground, stretch)
  }

  spliced = Ground {
    points: replace_stretches(old_ground, surveyed),
    left_bank: surveyed.left_bank else old_ground.left_bank,
    right_bank: surveyed.right_bank else old_ground.right_bank,
  }

  if spliced.flaw() is some(flaw) { refuse(flaw) }

  // This comes before any point is added, since one on the slope would hide the old point above it.
  doubt.check_no_climb_from_crests(spliced.points, surveyed)

  needed = named + [spliced.left_bank, spliced.right_bank]
  Ground { ..spliced, points: with_points_at(spliced.points, needed) }
}

fn replace_stretches(old_ground: Ground, surveyed: Survey) -> Points {
  claim every point: Point {
    if is_ground(old_ground, surveyed, point) { result.has(point) }
  }

  claim every point in result {
    is_ground(old_ground, surveyed, point) or is_on_end_wall(old_ground, surveyed, point)
  }

  claim rules.stays_under_crests(surveyed, result)

  // The ground gets no narrower.
  claim every point in old_ground.points { spans(result, point.station) }

  var points = old_ground.points.filter(point => {
    surveyed.stretches.all(stretch => is_beyond(stretch, point.station))
  })

  for at, stretch in surveyed.stretches {
    invariant every point in old_ground.points {
      if not rules.covers(surveyed, point.station) { points.has(point) }
    }

    invariant every done in 0..at {
      every point in surveyed.stretches[done] { points.has(point) }
    }

    points.append(wall.with_end_walls(old_ground.points, stretch, surveyed.crests))
  }

  // The sort is stable, so a wall's points stay in their order.
  points.sorted_by(point => point.station)
}

fn is_beyond(stretch: Points, station: Number) -> Bool {
  station < stretch[0].station or station > stretch[stretch.size - 1].station
}

// Adds a point at each station that has none. Each is worked out from the ground as it was given,
// and not from one that was just added, so that their rounding doesn't build up.
fn with_points_at(points: Points, stations: [Number]) -> Points {
  claim every point in points { result.has(point) }
  claim every station in stations {
    if spans(points, station) { has_point_at(result, station) }
  }

  claim every point in result {
    points.has(point) or (stations.has(point.station) and not has_point_at(points, point.station))
  }

  var all = copy points
  for station in stations {
    if interpolate.new_point(points, station) is some(point) { all.push_unique(point) }
  }

  all.sorted_by(point => point.station)
}
