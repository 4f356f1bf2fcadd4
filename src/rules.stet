// What a resurveyed section has to be like, in the words of NOTES.md. Only claims use these, and
// they call none of the splicing or thinning that they judge.
import ./ground { Ground, Point, has_point_at }
import ./number { Number }
import ./survey { Survey, end_of, start_of }
import ./ties { Ties }

// The ground as it's now known: the survey where there is one, and the old ground elsewhere.
pub spec fn is_ground(before: Ground, surveyed: Survey, point: Point) -> Bool {
  surveyed.has(point) or (before.points.has(point) and not covers(surveyed, point.station))
}

pub spec fn covers(surveyed: Survey, station: Number) -> Bool {
  any stretch in surveyed.stretches { start_of(stretch) <= station <= end_of(stretch) }
}

// A point of an old vertical wall that a stretch stops at.
pub spec fn is_on_end_wall(before: Ground, surveyed: Survey, point: Point) -> Bool {
  before.points.has(point)
    and before.points.count(other => other.station == point.station) > 1
    and any stretch in surveyed.stretches {
      point.station == start_of(stretch) or point.station == end_of(stretch)
    }
}

pub spec fn has_no_ground_at(before: Ground, surveyed: Survey, station: Number) -> Bool {
  every point: Point {
    if is_ground(before, surveyed, point) { point.station != station }
  }
}

pub spec fn is_bank(shape: Ground, station: Number) -> Bool {
  station == shape.left_bank or station == shape.right_bank
}

// Each bank is where it was marked, or else where it was, and has a point.
pub spec fn has_its_banks(before: Ground, surveyed: Survey, after: Ground) -> Bool {
  after.left_bank == (surveyed.left_bank else before.left_bank)
    and after.right_bank == (surveyed.right_bank else before.right_bank)
    and has_point_at(after.points, after.left_bank)
    and has_point_at(after.points, after.right_bank)
}

// Rule 2: the marked crests, the banks and the channel's lowest elevation are all there.
pub spec fn keeps_landmarks(before: Ground, surveyed: Survey, after: Ground) -> Bool {
  has_its_banks(before, surveyed, after)
    and (every crest in surveyed.crests { after.points.has(crest) })
    and (every point: Point {
      if is_ground(before, surveyed, point) and is_bank(after, point.station) {
        after.points.has(point)
      }
    })
    and every point: Point {
      if is_ground(before, surveyed, point)
          and after.left_bank <= point.station <= after.right_bank {
        any kept in after.points {
          after.left_bank <= kept.station <= after.right_bank and kept.elevation <= point.elevation
        }
      }
    }
}

// Rule 4: nothing is left out unless the section is at its limit.
pub spec fn loses_nothing_under(
  limit: Size,
  before: Ground,
  surveyed: Survey,
  after: Ground,
) -> Bool {
  after.points.size == limit
    or (after.points.size < limit and every point: Point {
      if is_ground(before, surveyed, point) { after.points.has(point) }
    })
}

// Rule 4: there's no other point, but on a wall, or where a bank or a card needs one and had none.
pub spec fn adds_nothing(before: Ground, surveyed: Survey, tied: Ties, after: Ground) -> Bool {
  every point in after.points {
    is_ground(before, surveyed, point)
      or is_on_end_wall(before, surveyed, point)
      or ((is_bank(after, point.station) or tied.names(point.station))
        and has_no_ground_at(before, surveyed, point.station))
  }
}

// Rule 4: where a crest is marked, the old ground is left no higher.
pub spec fn stays_under_crests(surveyed: Survey, points: [Point]) -> Bool {
  every crest in surveyed.crests {
    every point in points {
      if point.station == crest.station and point.elevation > crest.elevation {
        surveyed.has(point)
      }
    }
  }
}

// Each old or surveyed station that another card names has a point, and new ground has a roughness.
pub spec fn suits_other_cards(before: Ground, surveyed: Survey, tied: Ties, after: Ground) -> Bool {
  not tied.has_extra_points
    and (every point: Point {
      if (before.points.has(point) or surveyed.has(point)) and tied.names(point.station) {
        has_point_at(after.points, point.station)
      }
    })
    and (after.last_station() <= before.last_station()
      or tied.has_roughness_to(after.last_station()))
}

// Each stretch has at least one station in common with the old ground.
pub spec fn meets_old_ground(before: Ground, surveyed: Survey) -> Bool {
  every stretch in surveyed.stretches {
    start_of(stretch) <= before.last_station() and before.first_station() <= end_of(stretch)
  }
}

// All of the above.
pub spec fn keeps_rules(
  before: Ground,
  surveyed: Survey,
  tied: Ties,
  limit: Size,
  after: Ground,
) -> Bool {
  opaque
  keeps_landmarks(before, surveyed, after)
    and loses_nothing_under(limit, before, surveyed, after)
    and adds_nothing(before, surveyed, tied, after)
    and stays_under_crests(surveyed, after.points)
    and suits_other_cards(before, surveyed, tied, after)
    and meets_old_ground(before, surveyed)
}
