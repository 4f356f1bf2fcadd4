// Checks the printed table of crests against the model, on generated rivers.
import random
import ./deck
import ./flood
import ./model { ModelCrest, Slice, decimal, hundredth, unit, units }
import ./revision
import ./rivers { Feet, Plan, River }
import ./update

test "the table has each section's crests, and never passes a wet one" (
  seed: u64,
  levee_height: Feet,
) {
  for river in rivers.draw(seed) { check_report(river, seed, levee_height) }
}

test "a dropped section has no crests in the table, and isn't counted" (
  seed: u64,
  levee_height: Feet,
) {
  var rng = random.new(seed)
  for river in rivers.draw(seed) { check_report(river.with_drops(edit rng), seed, levee_height) }
}

fn check_report(river: River, seed: u64, levee_height: Feet) {
  surveys = survey.read(river.survey_text() else return)
  before = model.read(river.deck_text())
  if not before.all(slice => slice.has_sound_banks()) { return }
  original = deck.read(river.deck_text())

  // update.tests checks which rivers are refused.
  dropped = river.dropped_ids()
  _ = update.update(original, surveys, 1_000_000, number.Exact7(levee_height), dropped) catch _ {
    return
  }

  var rng = random.new(seed), floods = "section,elevation", expected = List<List<Text>>()
  var without_height = 0
  for id, plan in river.plans {
    if not plan.is_resurveyed() and rng.chance(0.3) {
      if not plan.is_dropped { without_height += 1 }
      continue
    }

    // The water comes within a hundredth of one of the crests.
    old_ground = if plan.is_resurveyed() { before[id].rounded() } else { before[id] }
    crests = expected_crests(plan, old_ground, levee_height)
    near = crests[rng.below(crests.size)].spot.elevation
    water = near + hundredth / 10 * rng.between(-10, 10)
    floods.add("\n{id},{decimal(water)}")
    if plan.is_dropped { continue }
    expected.append(crests.map(crest => expected_row(id, crest, water)))
  }

  heights = flood.Heights { by_section: flood.read_heights(floods, original), everywhere: none }
  findings = revision.revise(
    original,
    surveys,
    heights,
    1_000_000,
    number.Exact7(levee_height),
    dropped,
  ).findings
  (printed, some(summary)) = list_crests(findings).cut_text("\n\n") else panic("it has a summary")
  rows = printed.lines()[1..]
    .map(line => line.replace("NO FREEBOARD", "LEVEL").words().map(word => "{word}"))
  expect rows == expected

  at_risk = expected.count(row => row[7] != "ok")
  expect summary.starts_with("Crests at or below the flood: {at_risk} of {expected.size}\n")
  expect summary.contains("for lack of") == (without_height > 0)
  expect without_height == 0 or summary.ends_with("for lack of a flood height: {without_height}\n")

  for row in rows.filter(each => each[7] == "ok") { check_is_dry(river, row) }
}

fn expected_crests(plan: Plan, before: Slice, levee_height: Feet) -> List<ModelCrest> {
  slice = if plan.shots() is some(shots) {
    model.spliced(before, shots, plan.named_stations())
  } else {
    before
  }

  slice.crests(before, plan.shots(), levee_height * unit)
}

fn expected_row(id: Int, crest: ModelCrest, water: Int) -> List<Text> {
  freeboard = crest.spot.elevation - water
  [
    "{id}",
    if crest.is_left { "left" } else { "right" },
    if crest.is_marked { "marked" } else { "inferred" },
    decimal(crest.spot.station),
    decimal(crest.spot.elevation),
    decimal(water),
    decimal(freeboard),
    if freeboard > 0 { "ok" } else if freeboard == 0 { "LEVEL" } else { "OVERTOPPED" },
  ]
}

// If the crew shot that station once, what they read there is above the water, to its last digit.
fn check_is_dry(river: River, row: [Text]) {
  plan = river.plans[row[0].to_int() else panic("a section's number is its position")]
  shots = plan.stretches.join([]).filter(shot => shot.spot.station == units(row[3]))
  if row[2] == "marked" and shots is [shot] { expect shot.measured > units(row[5]) }
}
