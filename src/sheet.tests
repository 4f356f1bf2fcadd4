import random
import ./refusal { Refusal }

// What a crew might type in a cell, and how it's read if it's sound by itself.
const typed: List<(Text, Text?)> = [
  ("", ""),
  ("TOE", "TOE"),
  ("\"\"", ""),
  ("\"TOE, WET\"", "TOE, WET"),
  ("\"24\"\" RCP\"", "24\" RCP"),
  ("\"\"\"\"", "\""),
  ("\"", none),
  ("\"\"\"", none),
  ("\"TOE", none),
  ("TOE\"", none),
]

test "every line is a row of its own, or the file is refused" (seed: u64) {
  var rng = random.new(seed)
  for _ in 0..50 {
    notes =
      List.filled_by(rng.between(1, 4), _ => rng.choice(typed) else panic("there are choices"))
    var text = "point,note"
    for point, note in notes {
      text.add("{rng.choice(["\n", "\r\n", "\n\n"][..]) else panic("there are choices")}")
      text.add("{point},{note.0}")
    }

    found = rows(text, ["point", "note"]) catch e {
      expect notes.any(note => note.1 is none) and e.reason.contains("quote")
      continue
    }

    expect found.size == notes.size
    for point, row in found {
      expect row.text("point") == "{point}" and notes[point].1 == row.text("note")
    }
  }
}

test "the line that's named is the one where the quote opens" {
  (text, line) = each(
    ("\"point\n\",note\n1,a", 1),
    ("point,note\n1,\"a\"\n\n2,\"\n3,b", 4),
    ("point,note\r\n1,a\r\n2,\"\r\n3,\"\r\n", 3),
    ("point,note\n\"1\",\"a\"\"\n2,b\"", 2),
    ("point,note\n1,\"\r2,\"\n", 2),
    ("point,note\n1,\"", 2),
  )
  expect rows(text, ["point", "note"]) fails Refusal { reason }
    and reason == "line {line}: a quote isn't closed on the line where it opens"
}
