// The rises that are tall enough to count as levees, whether or not anyone marked them.
import ./crest { Side }
import ./ground { Ground, Point }
import ./number { Exact7 }

pub type LeveeHeight = Exact7 where it > 0

pub const levee_height: LeveeHeight = 3

// These are positions among a section's points. Each foot is the first point, going that way from
// the peak, that's lower by the levee height or more.
pub data Rise { side: Side, left_foot: Size, peak: Size, right_foot: Size }

// The peak is at or outside its bank, and the ground falls to each foot without getting any higher.
// Toward the river it doesn't even get as high, so a level top has just one peak.
pub spec fn is_rise(shape: Ground, height: LeveeHeight, rise: Rise) -> Bool {
  if not (rise.left_foot < rise.peak < rise.right_foot < shape.points.size) { return false }

  top = shape.points[rise.peak]
  (match rise.side {
    :left => top.station <= shape.left_bank
    :right => top.station >= shape.right_bank
  })
    and top.elevation - shape.points[rise.left_foot].elevation >= height
    and top.elevation - shape.points[rise.right_foot].elevation >= height
    and (every at in rise.left_foot + 1..rise.right_foot {
      0 <= top.elevation - shape.points[at].elevation < height
    })
    and match rise.side {
      :left => every at in rise.peak + 1..rise.right_foot {
        shape.points[at].elevation < top.elevation
      }
      :right => every at in rise.left_foot + 1..rise.peak {
        shape.points[at].elevation < top.elevation
      }
    }
}

// The point is the rise's peak, or comes before one of its falls.
pub spec fn is_on_rise(shape: Ground, rise: Rise, point: Point) -> Bool {
  any at in rise.left_foot + 1..rise.right_foot { shape.points.get(at) == point }
}

pub spec fn keeps_peaks(shape: Ground, height: LeveeHeight, kept: [Point]) -> Bool {
  every rise: Rise {
    if is_rise(shape, height, rise) { kept.has(shape.points[rise.peak]) }
  }
}
