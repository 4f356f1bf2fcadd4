// Reads a deck: its cards as they were written, and the sections that they describe.
import ./card { Card, Field }
import ./ground { Ground, Point }
import ./layout { Header, pair_fields }
import ./number { Number }
import ./reach { Reach, Section, Source }
import ./refusal { refuse, refuse_line }

// A section's number, and its cards' positions. They run from its header up to `end`.
pub data Entry { id: Number, header: Size, end: Size }

// `entries` is in the same order as the reach's sections.
pub data Deck { cards: List<Card>, entries: List<Entry>, reach: Reach }
  where entries.size == reach.shapes.size

pub fn read(contents: [u8]) -> Deck {
  cards = card.split(contents)

  // The model stops at an ER card, so whatever follows one is only text.
  end = cards.find_where(each => each.kind() == "ER") else cards.size
  var headers = List<Size>()
  for at in 0..end {
    kind = cards[at].kind()
    if kind == "X1" { headers.push(at) }
    if kind == "GR" and headers.is_empty() { refuse_line(at + 1, "a GR card comes before any X1") }
  }

  if headers.is_empty() { refuse("there are no X1 cards, so no sections") }

  var entries = List<Entry>(), sections = Reach()
  for index, header in headers {
    id = read_field(cards, header, Header.id.field)
    entry = Entry { id, header, end: headers.get(index + 1) else end }
    add_section(edit sections, read_section(cards, entry), entry)
    entries.push(entry)
  }

  Deck { cards, entries, reach: sections }
}

// Returns the position of the one section that has this number.
pub fn Deck.find(self, id: Number) -> Size {
  claim if succeeds {
    result < @entries.size and every i, entry in @entries { (entry.id == id) == (i == result) }
  }

  at = @entries.find_where(entry => entry.id == id)
    else refuse("the deck has no section {number.show(id)}")
  if @entries[at + 1..].any(entry => entry.id == id) {
    refuse("the deck has more than one section {number.show(id)}")
  }

  at
}

// A reach length, in units of the last place. One that isn't a number adds nothing to a distance.
pub fn Deck.length_units(self, entry: Entry, name: Header) -> Int {
  @cards.get(entry.header)?.number(name.field)?.units else 0
}

// One of the reach lengths, added up over the first `count` sections.
pub spec fn Deck.distance(self, name: Header, count: Int) -> Int {
  require 0 <= count <= @entries.size

  @entries[..count].sum(entry => @length_units(entry, name))
}

fn Entry.reject(self, reason: Str) -> never {
  refuse_line(@header + 1, "section {number.show(@id)}: {reason}")
}

fn add_section(edit sections: Reach, section: Section, entry: Entry) {
  if sections.shapes.is_empty() and section.source is :copied(_, _) {
    entry.reject("it has no points, and no earlier section to copy")
  }

  if not sections.add(section) {
    entry.reject("its factor or offset makes a number too large")
  }

  if sections.shapes[sections.shapes.size - 1].flaw() is some(flaw) { entry.reject(flaw) }
}

pub fn read_field(cards: [Card], at: Size, field: Field) -> Number {
  cards[at].number(field)
    else refuse_line(at + 1, "field {field} of the {cards[at].kind()} card isn't a number")
}

fn read_section(cards: [Card], entry: Entry) -> Section {
  left_bank = read_field(cards, entry.header, Header.left_bank.field)
  right_bank = read_field(cards, entry.header, Header.right_bank.field)
  factor = read_field(cards, entry.header, Header.factor.field)
  offset = read_field(cards, entry.header, Header.offset.field)
  if factor < 0 { entry.reject("its width factor is negative") }

  points = read_points(cards, entry)
  source: Source = if points.is_empty() {
    :copied(unless_zero(left_bank), unless_zero(right_bank))
  } else {
    :own(Ground { points, left_bank, right_bank })
  }

  Section { source, factor: unless_zero(factor) else 1, offset }
}

fn unless_zero(value: Number) -> Number? {
  if value == 0 { none } else { value }
}

fn read_points(cards: [Card], entry: Entry) -> List<Point> {
  declared = read_field(cards, entry.header, Header.count.field)
  var pairs = List<Point?>()
  for at in entry.header..entry.end {
    if cards[at].kind() != "GR" { continue }
    for (elevation, station) in pair_fields { pairs.push(read_pair(cards, at, elevation, station)) }
  }

  // The last card may be padded with blanks or zeros.
  while pairs.last() is some(pair) and is_padding(pair, pairs.size > declared.to_int(:down)) {
    _ = pairs.pop()
  }

  points = pairs.map(pair => pair else entry.reject("its GR cards have a blank pair in the middle"))
  if declared != number.Exact7(points.size) {
    entry.reject(
      "its count is {number.show(declared)}, but it has {points.size.with_noun("pair", "pairs")}"
    )
  }

  points
}

fn read_pair(cards: [Card], at: Size, elevation: Field, station: Field) -> Point? {
  if cards[at].is_blank(elevation) and cards[at].is_blank(station) { return none }
  Point { elevation: read_field(cards, at, elevation), station: read_field(cards, at, station) }
}

fn is_padding(pair: Point?, is_past_count: Bool) -> Bool {
  pair is none or (is_past_count and pair == Point { station: 0, elevation: 0 })
}
