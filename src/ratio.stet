// Exact fractions. Only claims use these.
pub spec data Ratio { top: Int, bottom: Int }

// Both bottoms have to be above 0.
pub spec fn Ratio.is_at_most(self, other: Ratio) -> Bool {
  opaque
  @top * other.bottom <= other.top * @bottom
}

pub proof fn is_total_order() {
  claim every a: Ratio, b: Ratio { a.is_at_most(b) or b.is_at_most(a) }
  claim every a: Ratio, b: Ratio, c: Ratio {
    if a.bottom > 0 and b.bottom > 0 and c.bottom > 0 and a.is_at_most(b) and b.is_at_most(c) {
      a.is_at_most(c)
    }
  }
}

// Multiplying the top and the bottom by the same number changes no comparison.
pub proof fn scaling_keeps_order(top: Int, bottom: Int, factor: Int, other: Ratio) {
  require factor > 0

  spec scaled = Ratio { top: top * factor, bottom: bottom * factor }
  claim scaled.is_at_most(other) == (top * other.bottom <= other.top * bottom)
  claim other.is_at_most(scaled) == (other.top * bottom <= top * other.bottom)
}

pub proof fn scaling_both_keeps_order(a: Int, b: Int, c: Int, d: Int) {
  require b > 0, d > 0
  claim Ratio { top: a * b, bottom: b * b }.is_at_most(Ratio { top: c * d, bottom: d * d })
    == (a * d <= c * b)
}
