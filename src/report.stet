// Says what was done, for the person who ran the command.
import unicode
import ./deck { Deck }
import ./flood { Findings }
import ./ground { Ground }
import ./join { Join }
import ./number { Number, show }
import ./survey { Survey }
import ./update { Change }

// A table of the stretches, and how each one's ends meet the old ground.
pub fn list_joins(original: Deck, surveys: Map<Number, Survey>) -> Text {
  var rows: List<List<Text>> = [["Section", "From", "To", "Shots", "Left step", "Right step"]]
  for at, entry in original.entries {
    surveyed = surveys.get(entry.id) else continue
    old_ground = original.reach.shapes[at].rounded()
    for stretch in surveyed.stretches {
      (left, right) = join.ends(old_ground, stretch)
      rows.push([
        show(entry.id),
        show(left.station),
        show(right.station),
        "{stretch.size}",
        step(left),
        step(right),
      ])
    }
  }

  unicode.format_table(rows, [])
}

fn step(end: Join) -> Text {
  if end.step is some(height) { show(height) } else { "none" }
}

// A table of the sections whose cards were rewritten or dropped. Longer reach lengths don't count.
pub fn list_changes(original: Deck, changes: [Change]) -> Text {
  var rows: List<List<Text>> = [["Section", "Change", "Points", "Thinned", "Banks", "Channel low"]]
  for at, change in changes {
    (id, before) = (show(original.entries[at].id), original.reach.shapes[at])
    match change {
      :resurveyed(after) => {
        removed = after.unthinned.points.size - after.shape.points.size
        rows.push(change_row(id, "resurveyed", before, after.shape, removed))
      }
      :expanded => rows.push(change_row(id, "expanded", before, before, 0))
      :dropped => rows.push(change_row(id, "dropped", before, before, 0))
      :unchanged => {}
    }
  }

  unicode.format_table(rows, [])
}

fn change_row(id: Str, change: Str, before: Ground, after: Ground, removed: Int) -> List<Text> {
  [
    id,
    change,
    from_to("{before.points.size}", "{after.points.size}"),
    "{removed}",
    from_to(banks(before), banks(after)),
    from_to(channel_low(before), channel_low(after)),
  ]
}

fn from_to(before: Str, after: Str) -> Text {
  if before == after { before } else { "{before} -> {after}" }
}

fn banks(shape: Ground) -> Text { "{show(shape.left_bank)}, {show(shape.right_bank)}" }

fn channel_low(shape: Ground) -> Text {
  if shape.channel_low() is some(at) { show(shape.points[at].elevation) } else { "none" }
}

// A table of the crests, and then a summary.
pub fn list_crests(findings: Findings) -> Text {
  var rows: List<List<Text>> = [
    ["Section", "Side", "Found", "Station", "Crest", "Flood", "Freeboard", "Result"],
  ]
  for each in findings.comparisons {
    rows.push([
      show(each.id),
      each.crest.side.name,
      if each.crest.is_marked { "marked" } else { "inferred" },
      show(each.crest.point.station),
      show(each.crest.point.elevation),
      show(each.flood),
      show(each.freeboard()),
      each.verdict().label,
    ])
  }

  var text = unicode.format_table(rows, [])
  text.add("\nCrests at or below the flood: {findings.at_risk()} of {findings.comparisons.size}\n")
  if findings.without_height > 0 {
    text.add("Sections not compared, for lack of a flood height: {findings.without_height}\n")
  }

  if not findings.with_extra_points.is_empty() {
    ids = findings.with_extra_points.map(id => show(id)).join(", ")
    text.add("Sections not compared, because X4 cards add points to them: {ids}\n")
  }

  text
}
