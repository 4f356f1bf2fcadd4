// Refuses surveys that could be spliced in, but are more likely to be mistakes than real ground.
import ./ground { Ground, Point, Points }
import ./interpolate
import ./number { Exact7, Number }
import ./refusal { refuse }
import ./survey { Survey }

// A survey in the wrong stationing would otherwise be joined on, and leave the real levee as it
// was.
pub fn check_meets_old_ground(old_ground: Ground, stretch: Points) {
  (start, end) = (stretch[0].station, stretch[stretch.size - 1].station)
  (first, last) = (old_ground.first_station(), old_ground.last_station())
  if end < first or start > last {
    refuse(
      "the stretch from station {number.show(start)} to {number.show(end)} lies beyond the old "
        + "ground, which runs from {number.show(first)} to {number.show(last)}"
    )
  }
}

// Old ground that's higher than the marked crest beside it is likely to be the old crest, which
// would hold back water in the model. Only the ends of a stretch have an old point beside them.
pub fn check_no_climb_from_crests(points: [Point], surveyed: Survey) {
  for at in 1..points.size {
    (left, right) = (points[at - 1], points[at])
    if left.elevation == right.elevation { continue }
    (low, high) = if left.elevation < right.elevation { (left, right) } else { (right, left) }
    if surveyed.crests.has(low) and not surveyed.stretches.any(stretch => stretch.has(high)) {
      refuse(
        "the ground climbs from a marked crest to the old point at station "
          + "{number.show(high.station)}. Survey the levee from toe to toe"
      )
    }
  }
}

// If the two levees were listed as one stretch, the line that joins them would fill in the river.
pub fn check_channel_is_not_skipped(old_ground: Ground, stretch: Points) {
  channel = measure_channel(old_ground) else return
  reaches_bed = stretch.any(point => {
    old_ground.is_in_channel(point) and channel.is_near_bed(point.elevation)
  })

  for at in 1..stretch.size {
    step = measure_step(old_ground, stretch[at - 1], stretch[at])
    is_jump = channel.is_wide_and_high(step) or (not reaches_bed and channel.is_clear_of_bed(step))
    if is_jump and channel.has_bed_under(step, old_ground) {
      refuse(
        "the survey jumps over the channel, from station {number.show(step.from)} to "
          + "{number.show(step.to)}. Name each side in the stretch column, or add the river bed"
      )
    }
  }
}

// The old ground between the banks. Its depth is from its highest point down to its `low`.
data Channel { low: Point, width: Exact7, depth: Exact7 }

// Returns none if no point lies between the banks.
fn measure_channel(shape: Ground) -> Channel? {
  low = shape.points[try shape.channel_low()]
  inside = shape.points.filter(point => shape.is_in_channel(point))
  top = inside.map(point => point.elevation).max() else panic("the lowest point is in the channel")
  Channel { low, width: shape.right_bank - shape.left_bank, depth: top - low.elevation }
}

// The line from one shot to the next. It has their stations, how much of the channel's width lies
// between them, and the elevation of the lower one.
data Step { from: Number, to: Number, crossed: Exact7, elevation: Number }

fn measure_step(shape: Ground, left: Point, right: Point) -> Step {
  Step {
    from: left.station,
    to: right.station,
    crossed: min(right.station, shape.right_bank) - max(left.station, shape.left_bank),
    elevation: min(left.elevation, right.elevation),
  }
}

// The usual sign of two levees in one stretch.
fn Channel.is_wide_and_high(self, step: Step) -> Bool {
  is_over(step.crossed, :half, @width) and @is_high(step.elevation)
}

// Banks on top of tall levees make the channel much wider and deeper than the river. So this is
// sign enough, in a stretch that never comes near the bed.
fn Channel.is_clear_of_bed(self, step: Step) -> Bool {
  is_over(step.crossed, :fifth, @width) and not @is_near_bed(step.elevation)
}

// Whether the step passes over the lowest point. Under a high step, all of a flat bed is as good as
// that point.
fn Channel.has_bed_under(self, step: Step, shape: Ground) -> Bool {
  step.from < @low.station < step.to
    or (@is_high(step.elevation)
      and lowest_under(shape, step.from, step.to) is some(bed)
      and @is_near_bed(bed))
}

fn Channel.is_high(self, elevation: Number) -> Bool {
  is_over(elevation - @low.elevation, :half, @depth)
}

fn Channel.is_near_bed(self, elevation: Number) -> Bool {
  not is_over(elevation - @low.elevation, :tenth, @depth)
}

table Share | parts: Int {
  half      | 2
  fifth     | 5
  tenth     | 10
}

// It multiplies, since dividing would round.
fn is_over(amount: Exact7, share: Share, whole: Exact7) -> Bool { amount * share.parts > whole }

// The lowest that the channel's ground comes between two stations. A wall at either station isn't
// between them, since a step that stops at a wall's top fills nothing in.
fn lowest_under(shape: Ground, from: Number, to: Number) -> Number? {
  var heights = shape.points
    .filter(point => from < point.station < to and shape.is_in_channel(point))
    .map(point => point.elevation)
  for at in 1..shape.points.size {
    (left, right) = (shape.points[at - 1], shape.points[at])
    start = max(left.station, max(from, shape.left_bank))
    end = min(right.station, min(to, shape.right_bank))
    if start >= end { continue }
    for station in [start, end] { heights.push(interpolate.upper_bound(left, right, station)) }
  }

  heights.min()
}
