// Checks whole updates of generated rivers against the model.
import ./model { Slice, Spot }
import ./rivers { River }

type Limit = Int where 2 <= it <= 20

// Some words of each refusal that the river deserves.
fn objections(river: River, before: [Slice], expected: [Slice]) -> List<Text> {
  var found = List<Text>()
  for at, slice in expected {
    outline = river.plans[at].outline
    shots = river.plans[at].shots() else {
      if river.is_expanded(at)
          and not before[at - 1].with_banks(outline.left_bank, outline.right_bank).fits_cards() {
        found.push("section {at} can't be written exactly")
      }

      continue
    }

    if not slice.fits_cards() { found.push("section {at} can't be written exactly") }
    if shots.stretches.any(stretch => model.jumps_channel(before[at], stretch)) {
      found.push("section {at}: the survey jumps over the channel")
    }

    if slice.left_bank > slice.right_bank {
      found.push("section {at}: the left bank is to the right")
    }
  }

  found
}

fn lowest_in_channel(slice: Slice) -> Int? { slice.channel().map(spot => spot.elevation).min() }

fn is_in_order_among(part: [Spot], whole: [Spot]) -> Bool {
  var found = 0
  for spot in whole {
    if part.get(found) == spot { found += 1 }
  }

  found == part.size
}

// The spots that the spec says thinning never removes, other than the lowest.
fn landmarks(whole: Slice, crests: [Spot]) -> List<Spot> {
  whole.spots.filter(
    spot => crests.has(spot) or [whole.left_bank, whole.right_bank].has(spot.station)
  )
}

fn check_thinned(whole: Slice, kept: [Spot], limit: Int, thinned: Slice) {
  expect thinned.spots.size == min(whole.spots.size, limit)
  expect is_in_order_among(thinned.spots, whole.spots)
  expect kept.all(spot => thinned.spots.has(spot))
  expect thinned.spots.first() == whole.spots.first() and thinned.spots.last() == whole.spots.last()
  expect (thinned.left_bank, thinned.right_bank) == (whole.left_bank, whole.right_bank)
  expect lowest_in_channel(thinned) == lowest_in_channel(whole)
}

test "an update agrees with the model" (seed: u64, limit: Limit) {
  for river in rivers.draw(seed) { check_update(river, limit) }
}

fn check_update(river: River, limit: Limit) {
  surveys = survey.read(river.survey_text() else return)
  text = river.deck_text()
  before = model.read(text)
  if not before.all(slice => slice.has_sound_banks()) {
    expect deck.read(text) fails Refusal { .. }
    return
  }

  original = deck.read(text)
  expected = List.filled_by(before.size, at => {
    if river.plans[at].shots() is some(shots) {
      model.spliced(before[at], shots)
    } else {
      before[at]
    }
  })

  reasons = objections(river, before, expected)
  whole = update(original, surveys, 1_000_000) catch e {
    expect reasons.any(reason => e.reason.contains(reason))
    return
  }

  expect reasons == []
  expect model.read(whole.contents.utf8_lossy()) == expected

  kept = List.filled_by(before.size, at => {
    if river.plans[at].shots() is some(shots) { landmarks(expected[at], shots.crests) } else { [] }
  })

  updated = update(original, surveys, limit) catch e {
    // Besides those, it keeps two ends, the lowest point and four likely crests.
    expect e.reason.ends_with("have to be kept, but --max-points is {limit}")
    expect kept.any(spots => spots.size + 7 > limit)
    return
  }

  thinned = model.read(updated.contents.utf8_lossy())
  expect thinned.size == before.size
  for at, slice in thinned {
    if river.plans[at].shots() is none {
      expect slice == before[at]
    } else {
      check_thinned(expected[at], kept[at], limit, slice)
    }
  }
}
