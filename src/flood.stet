// Compares levee crests with flood heights.
import ./crest { Crest }
import ./deck { Deck }
import ./number { Number }
import ./refusal { refuse, refuse_line }
import ./rise { LeveeHeight, Rise, is_on_rise, is_rise }
import ./sheet
import ./side { Side }
import ./update { Update }

// A section's own height comes before the one for everywhere.
pub data Heights { by_section: Map<Number, Number>, everywhere: Number? }

pub spec fn Heights.of(self, id: Number) -> Number? {
  if @by_section.has(id) { @by_section.get(id) } else { @everywhere }
}

pub table Verdict | label: Str {
  above           | "ok"
  level           | "NO FREEBOARD"
  overtopped      | "OVERTOPPED"
}

pub data Comparison { id: Number, crest: Crest, flood: Number }

// `without_height` counts the sections that had no flood height to be compared with, and
// `with_extra_points` has the numbers of those whose crests may be on X4 cards.
pub data Findings {
  comparisons: List<Comparison> = [],
  without_height: Int = 0,
  with_extra_points: List<Number> = [],
}

// Reads a CSV file of flood heights for the deck's sections.
pub fn read_heights(text: Str, original: Deck) -> Map<Number, Number> {
  ids = Set.of(original.entries.map(entry => entry.id))
  var heights = Map<Number, Number>()
  for row in sheet.rows(text, ["section", "elevation"]) {
    id = row.exact("section")
    if not ids.has(id) {
      refuse_line(row.line, "the deck has no section {number.show(id)}")
    }

    if heights.has(id) {
      refuse_line(row.line, "section {number.show(id)} already has a height")
    }

    heights[id] = row.exact("elevation")
  }

  heights
}

// A section that stays and has a flood height is compared on both sides and on each rise, or at
// each crest that was found when it was resurveyed, or else it's named as left out.
pub spec fn is_accounted_for(
  original: Deck,
  updated: Update,
  heights: Heights,
  levee_height: LeveeHeight,
  at: Size,
  findings: Findings,
) -> Bool {
  require at < original.entries.size, at < updated.changes.size, at < updated.ties.size

  id = original.entries[at].id
  if updated.changes[at] is :dropped { return true }
  if heights.of(id) is none { return updated.changes[at] is not :resurveyed(_) }
  if updated.ties[at].has_extra_points { return findings.with_extra_points.has(id) }
  if updated.changes[at] is :resurveyed(made) {
    every found in made.crests {
      any each in findings.comparisons { each.id == id and each.crest == found }
    }
  } else {
    shape = original.reach.shapes[at]
    (every side: Side {
      any each in findings.comparisons { each.id == id and each.crest.side == side }
    })
      and every levee: Rise {
        if is_rise(shape, levee_height, levee) {
          any each in findings.comparisons {
            each.id == id and is_on_rise(shape, levee, each.crest.point)
          }
        }
      }
  }
}

// The crest belongs to a section that stays and has that number, and the flood is that section's
// own.
pub spec fn is_true_comparison(
  original: Deck,
  updated: Update,
  heights: Heights,
  each: Comparison,
) -> Bool {
  require updated.changes.size == original.entries.size

  heights.of(each.id) == each.flood and any at in 0..original.entries.size {
    original.entries[at].id == each.id
      and updated.changes[at] is not :dropped
      and if updated.changes[at] is :resurveyed(made) {
        made.crests.has(each.crest)
      } else {
        original.reach.shapes[at].points.has(each.crest.point)
      }
  }
}

// Compares the crests of every section that stays and has a flood height. A resurveyed one must
// have one.
pub fn compare(
  original: Deck,
  updated: Update,
  heights: Heights,
  levee_height: LeveeHeight,
) -> Findings {
  require updated.changes.size == original.entries.size, updated.ties.size == original.entries.size

  claim if succeeds {
    every at in 0..original.entries.size {
      is_accounted_for(original, updated, heights, levee_height, at, result)
    }
  }

  claim if succeeds {
    every each in result.comparisons { is_true_comparison(original, updated, heights, each) }
  }

  var findings = Findings {}
  for at, change in updated.changes {
    if change is :dropped { continue }
    id = original.entries[at].id
    flood = heights.by_section.get(id) else heights.everywhere else {
      if change is :resurveyed(_) {
        refuse("section {number.show(id)} was resurveyed, but has no flood height")
      }

      findings.without_height += 1
      continue
    }

    if updated.ties[at].has_extra_points {
      findings.with_extra_points.push(id)
      continue
    }

    crests = if change is :resurveyed(resurveyed) {
      resurveyed.crests
    } else {
      crest.of_unsurveyed(original.reach.shapes[at], levee_height)
    }

    findings.comparisons.append(crests.map(each => Comparison { id, crest: each, flood }))
  }

  findings
}

pub fn Comparison.freeboard(self) -> number.Exact7 { @crest.point.elevation - @flood }

pub fn Comparison.verdict(self) -> Verdict {
  // A crest that the water reaches is never called above it, and one that it doesn't always is.
  claim (result == :above) == (@crest.point.elevation > @flood)
  claim (result == :overtopped) == (@crest.point.elevation < @flood)

  if @freeboard() > 0 { :above } else if @freeboard() == 0 { :level } else { :overtopped }
}

// How many crests are at or below the flood.
pub fn Findings.at_risk(self) -> Size {
  claim (result == 0) == every each in @comparisons { each.crest.point.elevation > each.flood }

  @comparisons.count(each => each.verdict() != :above)
}
