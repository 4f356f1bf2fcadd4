// Which sections are to be dropped from the deck, and whether they may be.
import ./deck { Deck }
import ./number { Number }
import ./refusal { refuse }
import ./survey { Survey }

// These describe their own section, so they'd be wrong under any other.
const own_kinds: List<Text> = ["X2", "X3", "X4", "X5", "BT", "CI", "RC", "SB", "SC"]

// Section numbers with commas between.
pub data IdList { ids: List<Number> }

pub IdList is Shown {
  fn text(self) -> Text { @ids.map(id => number.show(id)).join(",") }
}

pub IdList is FromText {
  misfit = "must be section numbers with commas between"

  fn read(text: Str) -> IdList? {
    var ids = List<Number>()
    for word in text.split(',') { ids.push(try number.read(word.trim())) }
    IdList { ids }
  }
}

// Refuses unless each of the `dropped` sections may be dropped.
pub fn check(original: Deck, dropped: Set<Number>, surveys: Map<Number, Survey>) {
  // None of them is the first or has shots.
  claim if succeeds {
    every at, entry in original.entries {
      if dropped.has(entry.id) { at > 0 and not surveys.has(entry.id) }
    }
  }

  // Each number stands for exactly one section.
  claim if succeeds {
    every id in dropped {
      any at in 0..original.entries.size {
        every i, entry in original.entries { (entry.id == id) == (i == at) }
      }
    }
  }

  for id in dropped { check_section(original, id, surveys.has(id)) }
}

fn check_section(original: Deck, id: Number, is_surveyed: Bool) {
  at = original.find(id)
  if at == 0 { reject(id, "it's the deck's first section") }
  if is_surveyed { reject(id, "it was surveyed") }
  entry = original.entries[at]
  for line in entry.header..entry.end {
    kind = original.cards[line].kind()
    if own_kinds.has(kind) {
      reject(id, "it has other cards, such as the {kind} on line {line + 1}")
    }
  }
}

fn reject(id: Number, reason: Str) -> never {
  refuse("section {number.show(id)} can't be dropped, because {reason}")
}

// The position that the section at `at` has in a deck without the dropped ones.
pub spec fn position(original: Deck, dropped: Set<Number>, at: Size) -> Int {
  require at <= original.entries.size

  original.entries[..at].count(entry => not dropped.has(entry.id))
}

expect IdList.read("4, 2.50,-1") == IdList { ids: [4, 2.5, -1] }
expect IdList.read(each("", "2,", "2,,3", "2 3", "2;3", "2-4", "two")) is none
