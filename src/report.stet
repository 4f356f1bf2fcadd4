// Says what was done, for the person who ran the command.
import unicode
import ./deck { Deck }
import ./ground { Ground }
import ./number { show }
import ./update { Change }

// A table of the sections whose cards were rewritten.
pub fn list_changes(original: Deck, changes: [Change]) -> Text {
  var rows: List<List<Text>> = [["Section", "Change", "Points", "Thinned", "Banks", "Channel low"]]
  for at, change in changes {
    (id, before) = (show(original.entries[at].id), original.reach.shapes[at])
    match change {
      :resurveyed(after) =>
        rows.push(change_row(id, "resurveyed", before, after.shape, after.removed))
      :expanded => rows.push(change_row(id, "expanded", before, before, 0))
      :unchanged => {}
    }
  }

  unicode.format_table(rows, [])
}

fn change_row(id: Str, change: Str, before: Ground, after: Ground, removed: Int) -> List<Text> {
  [
    id,
    change,
    from_to("{before.points.size}", "{after.points.size}"),
    "{removed}",
    from_to(banks(before), banks(after)),
    from_to(channel_low(before), channel_low(after)),
  ]
}

fn from_to(before: Str, after: Str) -> Text {
  if before == after { before } else { "{before} -> {after}" }
}

fn banks(shape: Ground) -> Text { "{show(shape.left_bank)}, {show(shape.right_bank)}" }

fn channel_low(shape: Ground) -> Text {
  if shape.channel_low() is some(at) { show(shape.points[at].elevation) } else { "none" }
}
