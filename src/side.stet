// The two sides of the river. Going toward the river, stations grow on the left and shrink on the
// right.
import ./ground { Ground, Point }
import ./number { Number }

pub type Side = left | right

// Whether a station is at `limit`, or farther from the river.
pub fn Side.is_outside(self, station: Number, limit: Number) -> Bool {
  if self == :left { station <= limit } else { station >= limit }
}

// Whether a station is at `limit`, or nearer the river.
pub fn Side.is_inside(self, station: Number, limit: Number) -> Bool { @is_outside(limit, station) }

pub fn Side.bank(self, shape: Ground) -> Number {
  if self == :left { shape.left_bank } else { shape.right_bank }
}

// All of the points, starting from this side's end of the section.
pub fn Side.inward_points(self, shape: Ground) -> List<Point> {
  claim every point in result { shape.points.has(point) }

  if self == :left { copy shape.points } else { shape.points.reversed() }
}

expect Side.left.is_outside(each(1, 2), 2) and not Side.left.is_outside(3, 2)
expect Side.right.is_outside(each(2, 3), 2) and not Side.right.is_outside(1, 2)
expect Side.left.is_inside(each(2, 3), 2) and not Side.left.is_inside(1, 2)
