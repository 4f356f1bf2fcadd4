// Checks whole updates of generated rivers against a model, which reads the columns by itself and
// works in whole hundredths.
import ./samples { cards }

data Spot { station: Int, elevation: Int }
data Slice { spots: List<Spot>, left_bank: Int, right_bank: Int }

fn hundredths(line: Str, field: Int) -> Int {
  text = line.pad_end(80)[max(2, 8 * field - 8)..8 * field].trim()
  if text.is_empty() { return 0 }
  ((text.to_float() else panic("not a number")) * 100.0).round().to_int() else panic("too large")
}

// Reads a deck as the river model would, and expects each count to match the pairs under it.
fn model_read(text: Str) -> List<Slice> {
  var slices = List<Slice>()
  for block in text.split_text("X1").list()[1..] {
    lines = "X1{block}".lines()
    var spots = List<Spot>()
    for line in lines.filter(each => each.starts_with("GR")) {
      expect line.size <= 80
      for pair in 0..line.size / 16 {
        spots.push(Spot {
          elevation: hundredths(line, 2 * pair + 1),
          station: hundredths(line, 2 * pair + 2),
        })
      }
    }

    header = lines[0]
    expect hundredths(header, 2) == 100 * spots.size
    var slice = if spots.is_empty() {
      copy slices[slices.size - 1]
    } else {
      Slice { spots, left_bank: hundredths(header, 3), right_bank: hundredths(header, 4) }
    }

    (origin, factor) = (slice.spots[0].station, max(1, hundredths(header, 8) / 100))
    slice.left_bank = origin + (slice.left_bank - origin) * factor
    slice.right_bank = origin + (slice.right_bank - origin) * factor
    for edit spot in slice.spots {
      spot.station = origin + (spot.station - origin) * factor
      spot.elevation += hundredths(header, 9)
    }

    slices.push(slice)
  }

  slices
}

type Step = Int where 1 <= it <= 12
data Shot { step: Step, height: u8, is_crest: Bool }
data Crew { start: u8, shots: List<Shot>, walks_backward: Bool }
data Plan { heights: [u8; 7]?, offset: i8, is_doubled: Bool, crew: Crew? }
type Plans = List<Plan> where 1 <= it.size <= 6
type Limit = Int where 2 <= it <= 20

fn decimal(value: Int) -> Text { (F64(value) / 100.0).to_fixed(2) }

// Elevations in the mountains don't fit the first field once they have an offset.
fn deck_text(plans: [Plan], base: Int) -> Text {
  var text = ""
  for at, plan in plans {
    adjustments = "_ _ _ {if plan.is_doubled { 2 } else { 0 }} {decimal(plan.offset)}"
    if plan.heights is none and at > 0 {
      text.add("X1 {at} 0 _ _ {adjustments}\n")
      continue
    }

    text.add("X1 {at} 7 40 100 {adjustments}")
    for index, height in plan.heights else [9, 12, 8, 1, 8, 12, 9] {
      text.add(
        "{if index % 5 == 0 { "\nGR" } else { "" }} {base + height} {[10, 25, 40, 70, 100, 120, 150][index]}"
      )
    }

    text.add("\n")
  }

  cards(text)
}

// Each spot that the crew shot, from left to right, and whether it's a crest.
fn shots_of(plan: Plan, base: Int) -> List<(Spot, Bool)> {
  crew = plan.crew else return []
  var station = 100 * Int(crew.start), shots = List<(Spot, Bool)>()
  for shot in crew.shots {
    station += 100 * shot.step
    shots.push((Spot { station, elevation: 100 * base + 37 * Int(shot.height) }, shot.is_crest))
  }

  shots
}

fn survey_rows(plans: [Plan], base: Int) -> List<Text> {
  var rows = List<Text>()
  for at, plan in plans {
    lines = shots_of(plan, base).map(((spot, is_crest)) => {
      "{at},{decimal(spot.station)},{decimal(spot.elevation)},{if is_crest { "crest" } else { "" }}"
    })

    rows.append(if plan.crew?.walks_backward == true { lines.reversed() } else { lines })
  }

  rows
}

fn lowest_in_channel(slice: Slice) -> Int? {
  slice.spots
    .filter(spot => slice.left_bank <= spot.station <= slice.right_bank)
    .map(spot => spot.elevation)
    .min()
}

fn check_spliced(before: Slice, shots: [Spot], after: Slice) {
  expected = before.spots.filter(spot => spot.station < shots[0].station)
    + shots
    + before.spots.filter(spot => spot.station > shots[shots.size - 1].station)
  banks = [before.left_bank, before.right_bank]
  expect [after.left_bank, after.right_bank] == banks
  expect after.spots.filter(spot => expected.has(spot) or not banks.has(spot.station)) == expected
  expect banks.all(bank => after.spots.count(spot => spot.station == bank) == 1)
}

fn check_thinned(whole: Slice, crests: [Spot], limit: Int, thinned: Slice) {
  expect thinned.spots.size == min(whole.spots.size, limit)
  expect thinned.spots == whole.spots.filter(spot => thinned.spots.has(spot))
  expect crests.all(spot => thinned.spots.has(spot))
  expect (thinned.left_bank, thinned.right_bank) == (whole.left_bank, whole.right_bank)
  expect [whole.left_bank, whole.right_bank].all(
    bank => thinned.spots.any(spot => spot.station == bank)
  )
  expect lowest_in_channel(thinned) == lowest_in_channel(whole)
}

test "an update agrees with the model" (plans: Plans, limit: Limit, in_mountains: Bool) {
  base = if in_mountains { 5200 } else { -20 }
  (text, rows) = (deck_text(plans, base), survey_rows(plans, base))
  if rows.is_empty() { return }
  surveys = survey.read("section,station,elevation,mark\n{rows.join("\n")}")
  original = deck.read(text)

  before = model_read(text)
  whole = model_read(update(original, surveys, 1_000_000).contents.utf8_lossy())
  expect whole.size == before.size
  for at, plan in plans {
    shots = shots_of(plan, base).map(shot => shot.0)
    if shots.is_empty() {
      expect whole[at] == before[at]
    } else {
      check_spliced(before[at], shots, whole[at])
    }
  }

  crests = plans.map(plan => shots_of(plan, base).filter(shot => shot.1).map(shot => shot.0))
  updated = update(original, surveys, limit) catch e {
    // Besides marked crests, it keeps two ends, two banks, the lowest point and four likely crests.
    expect e.reason.ends_with("have to be kept, but --max-points is {limit}")
    expect crests.any(marked => marked.size + 9 > limit)
    return
  }

  for at, thinned in model_read(updated.contents.utf8_lossy()) {
    if shots_of(plans[at], base).is_empty() {
      expect thinned == before[at]
    } else {
      check_thinned(whole[at], crests[at], limit, thinned)
    }
  }
}
