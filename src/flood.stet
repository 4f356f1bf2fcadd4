// Compares levee crests with flood heights.
import ./crest { Crest }
import ./deck { Deck }
import ./number { Number }
import ./refusal { refuse, refuse_line }
import ./sheet
import ./update { Update }

// A section's own height comes before the one for everywhere.
pub data Heights { by_section: Map<Number, Number>, everywhere: Number? }

pub table Verdict | label: Str {
  above           | "ok"
  level           | "NO FREEBOARD"
  overtopped      | "OVERTOPPED"
}

pub data Comparison { id: Number, crest: Crest, flood: Number }

// `without_height` counts the sections that had no flood height to be compared with, and
// `with_extra_points` has the numbers of those whose crests may be on X4 cards.
pub data Findings {
  comparisons: List<Comparison> = [],
  without_height: Int = 0,
  with_extra_points: List<Number> = [],
}

// Reads a CSV file of flood heights for the deck's sections.
pub fn read_heights(text: Str, original: Deck) -> Map<Number, Number> {
  ids = Set.of(original.entries.map(entry => entry.id))
  var heights = Map<Number, Number>()
  for row in sheet.rows(text, ["section", "elevation"]) {
    id = row.exact("section")
    if not ids.has(id) {
      refuse_line(row.line, "the deck has no section {number.show(id)}")
    }

    if heights.has(id) {
      refuse_line(row.line, "section {number.show(id)} already has a height")
    }

    heights[id] = row.exact("elevation")
  }

  heights
}

// Compares the crests of every section that has a flood height. A resurveyed one must have one.
pub fn compare(original: Deck, updated: Update, heights: Heights) -> Findings {
  var findings = Findings {}
  for at, change in updated.changes {
    id = original.entries[at].id
    flood = heights.by_section.get(id) else heights.everywhere else {
      if change is :resurveyed(_) {
        refuse("section {number.show(id)} was resurveyed, but has no flood height")
      }

      findings.without_height += 1
      continue
    }

    if updated.ties[at].has_extra_points {
      findings.with_extra_points.push(id)
      continue
    }

    crests = match change {
      :resurveyed(resurveyed) => resurveyed.crests
      :expanded | :unchanged => crest.crests(original.reach.shapes[at], [])
    }

    for each in crests {
      findings.comparisons.push(Comparison { id, crest: each, flood })
    }
  }

  findings
}

pub fn Comparison.freeboard(self) -> number.Exact7 { @crest.point.elevation - @flood }

pub fn Comparison.verdict(self) -> Verdict {
  // A crest that the water reaches is never called above it, and one that it doesn't always is.
  claim (result == :above) == (@crest.point.elevation > @flood)
  claim (result == :overtopped) == (@crest.point.elevation < @flood)

  if @freeboard() > 0 { :above } else if @freeboard() == 0 { :level } else { :overtopped }
}

// How many crests are at or below the flood.
pub fn Findings.at_risk(self) -> Size {
  claim (result == 0) == every each in @comparisons { each.crest.point.elevation > each.flood }

  @comparisons.count(each => each.verdict() != :above)
}
