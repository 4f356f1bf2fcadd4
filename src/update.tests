// Checks whole updates of generated rivers against the model.
import random
import ./model { Slice, Spot, decimal, unit }
import ./rivers { Feet, River }

type Limit = Int where 2 <= it <= 20

// Some words of each refusal that a section deserves.
fn objections(river: River, at: Size, before: [Slice], expected: Slice) -> List<Text> {
  plan = river.plans[at]
  var found = List<Text>()
  if plan.is_dropped { return found }
  if river.loses_factor(at) and not plan.named_stations().is_empty() {
    found.push("depend on a width factor")
  }

  shots = plan.shots() else return found
  old_ground = before[at].rounded()
  if expected.left_bank > expected.right_bank { found.push("the left bank is to the right") }
  if shots.stretches.any(stretch => model.jumps_channel(old_ground, stretch)) {
    found.push("the survey jumps over the channel")
  }

  for stretch in shots.stretches {
    if stretch.all(spot => spot.station < old_ground.spots[0].station)
        or stretch.all(spot => spot.station > old_ground.end()) {
      found.push("lies beyond")
    }
  }

  for spot in model.spots_over_crests(old_ground, shots) {
    found.push("the old point at station {decimal(spot.station)}. ")
  }

  if plan.tables.roughness.last() is some(end) and expected.end() > max(end, old_ground.end()) {
    found.push("don't reach")
  }

  found
}

// Tries each factor of up to three places below 10, and the rivers' longest.
fn has_plain_factor(slice: Slice) -> Bool {
  factors = List.filled_by(9999, at => (at + 1) * unit / 1000) + [model.units(".933333")]
  factors.any(factor => slice.fits_cards(factor))
}

// The deck without what may change: the GR cards of each section that has to be rewritten, and its
// header's count, banks, factor and offset. So may the reach lengths after a dropped section, whose
// own X1 and GR cards go.
fn unchanging_lines(river: River, text: Str) -> List<Text> {
  var lines = List<Text>(), at = 0
  for line in text.split_text(river.newline) {
    expect not line.contains("\n") and not line.contains("\r")
    if line.starts_with("X1") {
      at = line[2..8].trim().to_int() else panic("a section's number is its position")
    }

    if river.plans[at].is_dropped and (line.starts_with("X1") or line.starts_with("GR")) {
      continue
    }

    is_rewritten = river.plans[at].is_resurveyed() or river.is_expanded(at)
    if line.starts_with("X1") {
      lengths = if at > 0 and river.plans[at - 1].is_dropped { "" } else { line[32..56] }
      lines.push(
        if is_rewritten {
          line[..8] + lengths + line[72..]
        } else {
          line[..32] + lengths + line[56..]
        }
      )
    } else if not (is_rewritten and line.starts_with("GR")) {
      lines.push(line)
    }
  }

  lines
}

fn lowest_in_channel(slice: Slice) -> Int? { slice.channel().map(spot => spot.elevation).min() }

fn is_in_order_among(part: [Spot], whole: [Spot]) -> Bool {
  var found = 0
  for spot in whole {
    if part.get(found) == spot { found += 1 }
  }

  found == part.size
}

// The spots that thinning never removes, other than the ends and the lowest.
fn landmarks(whole: Slice, crests: [Spot], pinned: [Int]) -> List<Spot> {
  stations = pinned + [whole.left_bank, whole.right_bank]
  whole.spots.filter(spot => crests.has(spot) or stations.has(spot.station))
}

fn check_thinned(whole: Slice, kept: [Spot], limit: Int, thinned: Slice) {
  expect thinned.spots.size == min(whole.spots.size, limit)
  expect is_in_order_among(thinned.spots, whole.spots)
  expect kept.all(spot => thinned.spots.has(spot))
  expect thinned.spots.first() == whole.spots.first() and thinned.spots.last() == whole.spots.last()
  expect (thinned.left_bank, thinned.right_bank) == (whole.left_bank, whole.right_bank)
  expect lowest_in_channel(thinned) == lowest_in_channel(whole)
}

test "an update agrees with the model" (seed: u64, limit: Limit, levee_height: Feet) {
  for river in rivers.draw(seed) { check_update(river, limit, levee_height) }
}

test "so does one that drops sections" (seed: u64, limit: Limit, levee_height: Feet) {
  var rng = random.new(seed)
  for river in rivers.draw(seed) {
    check_update(river.with_drops(edit rng), limit, levee_height)
  }
}

fn check_update(river: River, limit: Limit, levee_height: Feet) {
  surveys = survey.read(river.survey_text() else return)
  text = river.deck_text()
  before = model.read(text)
  if not before.all(slice => slice.has_sound_banks()) {
    expect deck.read(text) fails Refusal { .. }
    return
  }

  original = deck.read(text)
  (staying, dropped) = (river.staying(), river.dropped_ids())
  expected = List.filled_by(before.size, at => {
    if river.plans[at].shots() is some(shots) {
      model.spliced(before[at].rounded(), shots, river.plans[at].named_stations())
    } else {
      before[at]
    }
  })

  reasons = List.filled_by(before.size, at => objections(river, at, before, expected[at]))
  whole = update(original, surveys, 1_000_000, number.Exact7(levee_height), dropped) catch e {
    at = e.reason.words().get(1)?.trim_suffix(":").to_int()
      else panic("a refusal names its section")
    if river.is_expanded(at) and e.reason.contains("can't be written exactly") {
      expect not has_plain_factor(before[at])
    } else {
      expect reasons[at].any(reason => e.reason.contains(reason))
    }

    return
  }

  expect reasons.join([]) == []
  expect model.read(whole.contents.utf8_lossy()) == staying.map(at => expected[at])
  expect model.distances(whole.contents.utf8_lossy())
    == model.distances(text).filter(((id, _)) => staying.has(id))
  expect unchanging_lines(river, whole.contents.utf8_lossy()) == unchanging_lines(river, text)

  kept = List.filled_by(before.size, at => {
    if river.plans[at].shots() is some(shots) {
      landmarks(
        expected[at],
        shots.crests
          + expected[at].crests(before[at].rounded(), shots, levee_height * unit)
            .map(crest => crest.spot)
          + expected[at].inferred_crests(before[at].rounded(), true, levee_height * unit)
          + expected[at].inferred_crests(before[at].rounded(), false, levee_height * unit)
          + expected[at].mounds(true, levee_height * unit).map(mound => mound.peak)
          + expected[at].mounds(false, levee_height * unit).map(mound => mound.peak),
        river.plans[at].named_stations(),
      )
    } else {
      []
    }
  })

  updated = update(original, surveys, limit, number.Exact7(levee_height), dropped) catch e {
    // Besides those, it keeps two ends, the lowest point and each side's highest.
    expect e.reason.ends_with("have to be kept, but --max-points is {limit}")
    expect kept.any(spots => spots.size + 5 > limit)
    return
  }

  thinned = model.read(updated.contents.utf8_lossy())
  expect thinned.size == staying.size
  for now, slice in thinned {
    at = staying[now]
    if river.plans[at].shots() is none {
      expect slice == before[at]
    } else {
      check_thinned(expected[at], kept[at], limit, slice)
    }
  }
}

test "giving shots twice changes nothing but the count of points" (
  seed: u64,
  limit: Limit,
  levee_height: Feet,
) {
  var rng = random.new(seed)
  for river in rivers.draw(seed) {
    twice = river.with_repeats(edit rng)
    for max_points in [Int(limit), 1_000_000] {
      expect new_ground(twice, max_points, levee_height)
        == new_ground(river, max_points, levee_height)
    }
  }
}

// Each section's spots without their repeats, or none if the run is refused.
fn new_ground(river: River, max_points: Size, levee_height: Feet) -> List<List<Spot>>? {
  surveys = survey.read(try river.survey_text())
  updated = update(
    deck.read(river.deck_text()),
    surveys,
    max_points,
    number.Exact7(levee_height),
  ) catch _ {
    return none
  }

  var found = model.read(updated.contents.utf8_lossy()).map(slice => slice.spots)
  for edit spots in found { spots.dedup() }
  found
}
