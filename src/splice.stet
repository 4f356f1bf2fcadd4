// Puts surveyed ground in place of the old.
import ./ground { Ground, Point, Points }
import ./number { Number }
import ./refusal { refuse }
import ./rules { has_its_banks, has_no_ground_at, has_point_at, is_bank, is_ground, is_on_end_wall }
import ./survey { Survey }
import ./wall

// A bank stays at its station unless the survey marks a new one. The result has a point at each
// bank, and at each of the `pinned` stations.
pub fn splice(old_ground: Ground, surveyed: Survey, pinned: [Number] = []) -> Ground {
  // Every stretch goes in whole, and the old ground that none of them covers stays.
  claim if succeeds {
    every point: Point {
      if is_ground(old_ground, surveyed, point) { result.points.has(point) }
    }
  }

  // There's nothing else, but the rest of a wall or a point where one is needed and there was none.
  claim if succeeds {
    every point in result.points {
      is_ground(old_ground, surveyed, point)
        or is_on_end_wall(old_ground, surveyed, point)
        or ((is_bank(result, point.station) or pinned.has(point.station))
          and has_no_ground_at(old_ground, surveyed, point.station))
    }
  }

  claim if succeeds { rules.stays_under_crests(surveyed, result.points) }
  claim if succeeds { rules.meets_old_ground(old_ground, surveyed) }
  claim if succeeds { has_its_banks(old_ground, surveyed, result) }
  claim if succeeds {
    every point in old_ground.points {
      if pinned.has(point.station) { has_point_at(result.points, point.station) }
    }
  }

  for stretch in surveyed.stretches {
    check_meets_old_ground(old_ground, stretch)
    check_channel_is_not_skipped(old_ground, stretch)
  }

  spliced = Ground {
    points: replace_stretches(old_ground, surveyed),
    left_bank: surveyed.left_bank else old_ground.left_bank,
    right_bank: surveyed.right_bank else old_ground.right_bank,
  }

  if spliced.flaw() is some(flaw) { refuse(flaw) }

  // This comes before any point is added, since one on the slope would hide the old point above it.
  check_no_climb_from_crests(spliced.points, surveyed)

  needed = pinned + [spliced.left_bank, spliced.right_bank]
  Ground { ..spliced, points: with_points_at(spliced.points, needed) }
}

fn replace_stretches(old_ground: Ground, surveyed: Survey) -> Points {
  claim every point: Point {
    if is_ground(old_ground, surveyed, point) { result.has(point) }
  }

  claim every point in result {
    is_ground(old_ground, surveyed, point) or is_on_end_wall(old_ground, surveyed, point)
  }

  claim rules.stays_under_crests(surveyed, result)

  // The ground gets no narrower.
  claim every point in old_ground.points { spans(result, point.station) }

  var points = old_ground.points.filter(point => {
    surveyed.stretches.all(stretch => is_beyond(stretch, point.station))
  })

  for at, stretch in surveyed.stretches {
    invariant every point in old_ground.points {
      if not rules.covers(surveyed, point.station) { points.has(point) }
    }

    invariant every done in 0..at {
      every point in surveyed.stretches[done] { points.has(point) }
    }

    points.append(wall.with_end_walls(old_ground.points, stretch, surveyed.crests))
  }

  // The sort is stable, so a wall's points stay in their order.
  points.sorted_by(point => point.station)
}

fn is_beyond(stretch: Points, station: Number) -> Bool {
  station < stretch[0].station or station > stretch[stretch.size - 1].station
}

spec fn spans(points: [Point], station: Number) -> Bool {
  (any left in points { left.station <= station })
    and any right in points { right.station >= station }
}

// Adds a point at each station that has none. Each is worked out from the ground as it was given,
// and not from one that was just added, so that their rounding doesn't build up.
fn with_points_at(points: Points, stations: [Number]) -> Points {
  claim every point in points { result.has(point) }
  claim every station in stations {
    if spans(points, station) { has_point_at(result, station) }
  }

  claim every point in result {
    points.has(point) or (stations.has(point.station) and not has_point_at(points, point.station))
  }

  var all = copy points
  for station in stations {
    if point_between(points, station) is some(point) { all.push_unique(point) }
  }

  all.sorted_by(point => point.station)
}

// A point on the line of the ground, or none if there's one at that station or it's off the end.
fn point_between(points: [Point], station: Number) -> Point? {
  claim (result is not none) == (spans(points, station) and not has_point_at(points, station))
  claim if result is some(point) { point.station == station }

  if points.any(point => point.station == station) { return none }
  left = try points.last_where(point => point.station < station)
  right = try points.first_where(point => point.station > station)
  exact = ground.elevation_between(left, right, station)
  Point { station, elevation: number.round_down_to_hundredths(exact) }
}

// A survey in the wrong stationing would otherwise be joined on, and leave the real levee as it
// was.
fn check_meets_old_ground(old_ground: Ground, stretch: Points) {
  (start, end) = (stretch[0].station, stretch[stretch.size - 1].station)
  (first, last) = (old_ground.first_station(), old_ground.last_station())
  if end < first or start > last {
    refuse(
      "the stretch from station {number.show(start)} to {number.show(end)} lies beyond the old "
        + "ground, which runs from {number.show(first)} to {number.show(last)}"
    )
  }
}

// Old ground that's higher than the marked crest beside it is likely to be the old crest, which
// would hold back water in the model. Only the ends of a stretch have an old point beside them.
fn check_no_climb_from_crests(points: [Point], surveyed: Survey) {
  for at in 1..points.size {
    (left, right) = (points[at - 1], points[at])
    if left.elevation == right.elevation { continue }
    (low, high) = if left.elevation < right.elevation { (left, right) } else { (right, left) }
    if surveyed.crests.has(low) and not surveyed.stretches.any(stretch => stretch.has(high)) {
      refuse(
        "the ground climbs from a marked crest to the old point at station "
          + "{number.show(high.station)}. Survey the levee from toe to toe"
      )
    }
  }
}

// If the two levees were listed as one stretch, the line that joins them would fill in the river.
// This refuses one step that passes over the lowest point, across more than half of the channel's
// width and above half of its depth. Banks on top of tall levees make both much larger than the
// river's, so a fifth of the width is enough if the stretch never comes near the bed.
fn check_channel_is_not_skipped(old_ground: Ground, stretch: Points) {
  low = old_ground.points[old_ground.channel_low() else return]
  channel = old_ground.points.filter(point => old_ground.is_in_channel(point))
  top = channel.map(point => point.elevation).max() else panic("the lowest point is in the channel")
  (width, depth) = (old_ground.right_bank - old_ground.left_bank, top - low.elevation)
  reaches_bed = stretch.any(point => {
    old_ground.is_in_channel(point) and (point.elevation - low.elevation) * 10 <= depth
  })

  for at in 1..stretch.size {
    (from, to) = (stretch[at - 1], stretch[at])
    crossed = min(to.station, old_ground.right_bank) - max(from.station, old_ground.left_bank)
    clearance = min(from.elevation, to.elevation) - low.elevation
    is_high = clearance * 2 > depth
    is_jump = (crossed * 2 > width and is_high)
      or (crossed * 5 > width and clearance * 10 > depth and not reaches_bed)
    if not is_jump { continue }

    // All of a flat bed is as good as its lowest point.
    if from.station < low.station < to.station
        or (is_high
          and lowest_under(old_ground, from.station, to.station) is some(bed)
          and (bed - low.elevation) * 10 <= depth) {
      refuse(
        "the survey jumps over the channel, from station {number.show(from.station)} to "
          + "{number.show(to.station)}. Name each side in the stretch column, or add the river bed"
      )
    }
  }
}

// The lowest that the channel's ground comes between two stations. A wall at either station isn't
// between them, since a step that stops at a wall's top fills nothing in.
fn lowest_under(shape: Ground, from: Number, to: Number) -> Number? {
  var heights = shape.points
    .filter(point => from < point.station < to and shape.is_in_channel(point))
    .map(point => point.elevation)
  for at in 1..shape.points.size {
    (left, right) = (shape.points[at - 1], shape.points[at])
    start = max(left.station, max(from, shape.left_bank))
    end = min(right.station, min(to, shape.right_bank))
    if start >= end { continue }
    for station in [start, end] {
      heights.push(ground.elevation_between(left, right, station, :ceiling))
    }
  }

  heights.min()
}
