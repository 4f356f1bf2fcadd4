// Writes the revised deck. Only the X1 and GR cards of the sections that changed are touched, and
// the reach lengths after a section that was dropped.
import ./card { Card }
import ./deck { Deck, Entry }
import ./ground { Ground, Point }
import ./layout { Header, pair_fields, reach_lengths }
import ./number { Number }
import ./reach { Fate, Section, new_position }
import ./refit
import ./refusal { Refusal, refuse }
import ./ties

// The kinds of card that go between a section's X1 and its GR cards.
const kinds_before_ground: List<Text> = ["X1", "RC", "CI", "X2", "X3", "X4", "X5", "BT"]

// `expanded` has the positions of the copies that were given ground of their own.
pub data Rewritten { contents: List<u8>, expanded: List<Size> }

pub fn rewrite(original: Deck, fates: [Fate]) -> Rewritten {
  require fates.size == original.reach.shapes.size

  // The written cards read back with every count right, and with just the sections that stay, each
  // in its intended shape.
  claim if succeeds {
    deck.read(result.contents) returns written
      and written.entries.size == new_position(fates, fates.size)
      and every at, entry in original.entries {
        if fates[at] is not :dropped {
          now = new_position(fates, at)
          now < written.entries.size
            and written.entries[now].id == entry.id
            and written.reach.shapes[now] == fates[at].shape(original.reach.shapes[at])
        }
      }
  }

  // Each of those is as far up the river as it was.
  claim if succeeds {
    deck.read(result.contents) returns written
      and every name in reach_lengths { keeps_distances(original, fates, name, written) }
  }

  claim if succeeds {
    every at in result.expanded { fates.get(at) is some(:kept) }
  }

  revised = original.reach.revised(fates)
  rewritten = write_changes(original, revised.sections, fates)
  written = deck.read(rewritten.contents) catch e {
    panic("the new deck is unreadable: {e.reason}")
  }

  check_sections(original, fates, revised.shapes, written)
  for name in reach_lengths { check_lengths(original, fates, name, written) }
  rewritten
}

// `shapes` has the intended shape of each section of the old deck.
fn check_sections(original: Deck, fates: [Fate], shapes: [Ground], written: Deck) {
  require fates.size == original.entries.size, shapes.size == fates.size

  claim written.entries.size == new_position(fates, fates.size)
  claim every at, entry in original.entries {
    if fates[at] is not :dropped {
      now = new_position(fates, at)
      now < written.entries.size
        and written.entries[now].id == entry.id
        and written.reach.shapes[now] == shapes[at]
    }
  }

  var now = 0
  for at, entry in original.entries {
    if fates[at] is :dropped { continue }
    if written.entries.get(now)?.id != entry.id { panic("the new deck has lost a section") }
    if written.reach.shapes[now] != shapes[at] { panic("the new deck has a wrong shape") }
    now += 1
  }

  if now != written.entries.size { panic("the new deck has a section too many") }
}

pub spec fn keeps_distances(original: Deck, fates: [Fate], name: Header, written: Deck) -> Bool {
  require fates.size == original.entries.size

  every at, fate in fates {
    if fate is not :dropped {
      now = new_position(fates, at)
      now < written.entries.size
        and written.distance(name, now + 1) == original.distance(name, at + 1)
    }
  }
}

fn check_lengths(original: Deck, fates: [Fate], name: Header, written: Deck) {
  require fates.size == original.entries.size

  claim keeps_distances(original, fates, name, written)

  var now = 0, old_distance: i128 = 0, new_distance: i128 = 0
  for at, entry in original.entries {
    invariant now == new_position(fates, at) and now <= written.entries.size
    invariant old_distance == original.distance(name, at)
    invariant new_distance == written.distance(name, now)

    old_distance += original.length_units(entry, name)
    if fates[at] is :dropped { continue }
    new_distance += written.length_units(written.entries[now], name)
    if new_distance != old_distance { panic("the new deck has a wrong reach length") }
    now += 1
  }
}

fn write_changes(original: Deck, sections: [Section], fates: [Fate]) -> Rewritten {
  claim if succeeds {
    every at in result.expanded { fates.get(at) is some(:kept) }
  }

  newline = if original.cards[0].ending == "\r\n" { "\r\n" } else { "\n" }
  var cards = List<Card>(), expanded = List<Size>(), copied_to = 0, reach_start = 0
  for at, entry in original.entries {
    old_cards = original.cards[entry.header..entry.end]
    cards.extend(original.cards[copied_to..entry.header])
    copied_to = entry.end
    if fates[at] is :dropped {
      cards.append(old_cards.filter(each => each.kind() != "X1" and each.kind() != "GR"))
      continue
    }

    header = cards.size
    if sections[at] == original.reach.sections[at] {
      cards.extend(old_cards)
    } else {
      var section = sections[at]
      if fates[at] is :kept {
        expanded.push(at)
        section = refit.refitted(section, original.reach.sections[..=at])
      }

      restated = restate(old_cards, section, newline) catch e {
        refuse("section {number.show(entry.id)} can't be written exactly: {e.reason}")
      }

      cards.append(restated)
    }

    if reach_start < at {
      add_up_lengths(edit cards[header], original, original.entries[reach_start..=at]) catch e {
        refuse("section {number.show(entry.id)}'s reach lengths can't be added up: {e.reason}")
      }
    }

    reach_start = at + 1
  }

  cards.extend(original.cards[copied_to..])
  Rewritten { contents: card.join(cards), expanded }
}

// `spanned` has the header's own section, and the dropped ones just before it.
fn add_up_lengths(edit header: Card, original: Deck, spanned: [Entry]) {
  for name in reach_lengths {
    var total = number.Exact7(0)
    for entry in spanned {
      total = total.checked_add(deck.read_field(original.cards, entry.header, name.field))
        else refuse("the sum doesn't fit a field")
    }

    update_field(
      edit header,
      name,
      Number.of(total) else refuse("{number.show(total)} doesn't fit a field"),
    )
  }
}

// Returns a section's cards with its header brought up to date and its GR cards replaced.
fn restate(old_cards: [Card], section: Section, newline: Str) -> List<Card> {
  :own(given) = section.source else panic("a section that changed has its own ground")
  datum = datum_for(given.points)
  var cards = old_cards.filter(each => each.kind() != "GR")
  edit header = cards[0]
  update_field(edit header, :count, in_range(number.Exact7(given.points.size)))
  update_field(edit header, :left_bank, given.left_bank)
  update_field(edit header, :right_bank, given.right_bank)
  offset = in_range(section.offset + datum)
  if header.number(Header.offset.field) != offset and ties.repeats_bridge(old_cards) {
    refuse("changing its offset would also move the bridge that its X2 card repeats")
  }

  update_field(edit header, :offset, offset)
  if header.number(Header.factor.field) != section.factor {
    update_field(edit header, :factor, if section.factor == 1 { 0 } else { section.factor })
  }

  at = ground_position(old_cards)
  cards[at - 1].ending = newline  // It may have ended the file without one.
  cards[..at] + ground_cards(given.points, datum, newline) + cards[at..]
}

// Where the GR cards are, or where they would go in a section that has none.
fn ground_position(cards: [Card]) -> Size {
  if cards.find_where(each => each.kind() == "GR") is some(at) { return at }
  last = cards.find_last_where(each => kinds_before_ground.has(each.kind()))
    else panic("a section has an X1 card")
  last + 1
}

// A field that already has the value keeps its spelling.
fn update_field(edit header: Card, name: Header, value: Number) {
  if header.number(name.field) != value { header.set(name.field, value) }
}

// The first field of a GR card has only six columns, too few for an elevation such as 5280.25. So
// as not to round it, the elevations are then written from a datum that goes in the offset field.
fn datum_for(points: [Point]) -> Number {
  fits = points.chunks(pair_fields.size).all(row => card.fits(1, row[0].elevation))
  if fits { return 0 }
  lowest = points.map(point => point.elevation).min() else panic("a section has points")
  in_range(number.Exact7(lowest.to_int(:floor)))
}

fn ground_cards(points: [Point], datum: Number, newline: Str) -> List<Card> {
  points.chunks(pair_fields.size).map(row => {
    var line = Card { text: copy "GR".bytes, ending: newline }
    for index, point in row {
      (elevation, station) = pair_fields[index]
      line.set(elevation, in_range(point.elevation - datum))
      line.set(station, point.station)
    }

    line
  })
}

fn in_range(value: number.Exact7) -> Number {
  number.in_range(value) else refuse("{number.show(value)} is too large for a card")
}
