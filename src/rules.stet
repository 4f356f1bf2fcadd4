// What a resurveyed section has to be like, in the words of NOTES.md. Only claims use these, and
// they call none of the code that they judge.
import ./ground { Ground, Point }
import ./number { Number }
import ./survey { Survey, end_of, start_of }

// The ground as it's now known: the survey where there is one, and the old ground elsewhere.
pub spec fn is_ground(before: Ground, surveyed: Survey, point: Point) -> Bool {
  surveyed.has(point) or (before.points.has(point) and not covers(surveyed, point.station))
}

pub spec fn covers(surveyed: Survey, station: Number) -> Bool {
  any stretch in surveyed.stretches { start_of(stretch) <= station <= end_of(stretch) }
}

// A point of an old vertical wall that a stretch stops at.
pub spec fn is_on_end_wall(before: Ground, surveyed: Survey, point: Point) -> Bool {
  before.points.has(point)
    and before.points.count(other => other.station == point.station) > 1
    and any stretch in surveyed.stretches {
      point.station == start_of(stretch) or point.station == end_of(stretch)
    }
}

pub spec fn has_no_ground_at(before: Ground, surveyed: Survey, station: Number) -> Bool {
  every point: Point {
    if is_ground(before, surveyed, point) { point.station != station }
  }
}

pub spec fn has_point_at(points: [Point], station: Number) -> Bool {
  any point in points { point.station == station }
}

pub spec fn is_bank(shape: Ground, station: Number) -> Bool {
  station == shape.left_bank or station == shape.right_bank
}

// Each bank is where it was marked, or else where it was, and has a point.
pub spec fn has_its_banks(before: Ground, surveyed: Survey, after: Ground) -> Bool {
  after.left_bank == (surveyed.left_bank else before.left_bank)
    and after.right_bank == (surveyed.right_bank else before.right_bank)
    and has_point_at(after.points, after.left_bank)
    and has_point_at(after.points, after.right_bank)
}
