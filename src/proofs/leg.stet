// Why a foot is the nearest place on its leg, and why distances can be compared as they are.
part of leg

// What `foot` works out from a leg and a shot.
spec fn are_measures(leg: Leg, shot: Position, whole: Int, along: Int, aside: Int) -> Bool {
  (course, to_shot) = (leg.course(), offset(leg.start.position, shot))
  whole > 0
    and whole == course.dot(course)
    and along == course.dot(to_shot)
    and aside == course.cross(to_shot)
}

// Pythagoras: a squared distance is what's across the leg, and what's along it.
proof fn distance_splits(leg: Leg, shot: Position, whole: Int, along: Int, aside: Int, way: Ratio) {
  require are_measures(leg, shot, whole, along, aside)

  spec ahead = way.bottom * along - way.top * whole
  claim leg.squared_distance(way, shot).top * whole
    == way.bottom * way.bottom * aside * aside + ahead * ahead
  claim leg.squared_distance(way, shot).bottom == way.bottom * way.bottom
}

proof fn foot_is_measured(
  leg: Leg,
  shot: Position,
  part: Int,
  whole: Int,
  along: Int,
  aside: Int,
  ahead: Int,
) {
  require are_measures(leg, shot, whole, along, aside), ahead == along - part

  spec way = Ratio { top: part, bottom: whole }
  claim leg.squared_distance(way, shot) == squared_miss(aside, ahead, whole)

  distance_splits(leg, shot, whole, along, aside, way)
  cancels(leg.squared_distance(way, shot).top, (aside * aside + ahead * ahead) * whole, whole)
}

proof fn cancels(a: Int, b: Int, factor: Int) {
  require factor > 0, a * factor == b * factor
  claim a == b
}

proof fn squares_keep_order(a: Int, b: Int) {
  require a.abs() <= b.abs()
  claim a * a <= b * b
}

proof fn foot_is_nearest(
  leg: Leg,
  shot: Position,
  part: Int,
  whole: Int,
  along: Int,
  aside: Int,
  way: Ratio,
) {
  require are_measures(leg, shot, whole, along, aside)
  require part == along
    or (along < part == 0 and not leg.runs_back)
    or (along > part == whole and not leg.runs_on)
  claim if leg.reaches(way) {
    leg.squared_distance(Ratio { top: part, bottom: whole }, shot)
      .is_at_most(leg.squared_distance(way, shot))
  }

  if leg.reaches(way) {
    foot_is_measured(leg, shot, part, whole, along, aside, along - part)
    distance_splits(leg, shot, whole, along, aside, way)
    squares_keep_order(way.bottom * (along - part), way.bottom * along - way.top * whole)
    ratio.scaling_keeps_order(
      aside * aside + (along - part) * (along - part),
      whole,
      whole,
      leg.squared_distance(way, shot),
    )
  }
}

// The distance from the shot is no less than `aside` or `ahead` over the length.
proof fn far_is_beyond(aside: Int, ahead: Int, north: Int, east: Int, most: Int) {
  require most > 0
  claim if max(aside.abs(), ahead.abs()) * 10_000 > most * (north.abs() + east.abs()) {
    (aside * aside + ahead * ahead) * 100_000_000 > most * most * (north * north + east * east)
  }

  spec (far, bound) = (max(aside.abs(), ahead.abs()) * 10_000, most * (north.abs() + east.abs()))
  if far > bound { prove far * far > bound * bound }
}

proof fn compares_misses(a: Foot, b: Foot) {
  spec (a_miss, b_miss) =
    (a.aside * a.aside + a.ahead * a.ahead, b.aside * b.aside + b.ahead * b.ahead)
  claim b.squared_distance().is_at_most(a.squared_distance())
    == (b_miss * a.whole <= a_miss * b.whole)

  ratio.scaling_both_keeps_order(b_miss, b.whole, a_miss, a.whole)
}

proof fn compares_with_limit(foot: Foot, limit: Distance) {
  spec miss = foot.aside * foot.aside + foot.ahead * foot.ahead
  claim foot.squared_distance().is_at_most(squared(limit))
    == (miss * 100_000_000 <= limit.units * limit.units * foot.whole)

  prove foot.squared_distance() == Ratio { top: miss * foot.whole, bottom: foot.whole * foot.whole }
  ratio.scaling_keeps_order(miss, foot.whole, foot.whole, squared(limit))
}
