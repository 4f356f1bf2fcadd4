// How a section's other cards depend on its ground. Those cards are never rewritten, so a change
// has to leave them true, or be refused.
import ./card { Card }
import ./deck { Deck }
import ./ground { Ground, Point }
import ./number { Number }
import ./reach { Fate }
import ./refusal { refuse }

const table_kinds: List<Text> = ["NH", "NK"]

// The tables that give a section's roughness station by station.
type Roughness {
  numbers: Set<Number> = Set(),
  // Each table's last station, or none if it can't be read.
  ends: List<Number?> = [],
}

pub type Ties {
  // The numbers on its roughness (NH, NK) and bridge (BT) cards include stations of the ground.
  roughness: Roughness = Roughness {},
  bridge: Set<Number> = Set(),
  // A width factor applies to it, or to a section that it copies.
  is_stretched: Bool = false,
  // X4 cards add points to it, or to a section that it copies. Those points aren't in its shape.
  pub readonly has_extra_points: Bool = false,
}

pub spec fn Ties.names(self, station: Number) -> Bool {
  @roughness.numbers.has(station) or @bridge.has(station)
}

pub spec fn Ties.has_roughness_to(self, station: Number) -> Bool {
  every end in @roughness.ends { end is some(last) and station <= last }
}

// Returns the ties of each section, in the deck's order.
pub fn find(original: Deck, dropped: Set<Number>) -> List<Ties> {
  claim result.size == original.entries.size

  var found = List<Ties>(), previous = Ties {}, previous_header = 0
  for at, entry in original.entries {
    section = original.reach.sections[at]
    is_copy = section.source is :copied(_, _)

    // Roughness cards come before the header, and hold until the next ones.
    leading = original.cards[previous_header..entry.header]
    own = original.cards[entry.header..entry.end]

    // Once a section is gone, the next one's X2 card repeats the bridge of the one before it.
    passes_bridge_on = repeats_bridge(own) or dropped.has(entry.id)
    previous = Ties {
      roughness: if leading.any(sets_roughness) {
        read_roughness(leading)
      } else {
        previous.roughness
      },
      bridge: if passes_bridge_on { previous.bridge } else { numbers_on(own, ["BT"]) },
      is_stretched: section.factor != 1 or (is_copy and previous.is_stretched),
      has_extra_points: has_kind(own, ["X4"]) or (is_copy and previous.has_extra_points),
    }

    found.push(previous)
    previous_header = entry.header
  }

  found
}

// An NC card whose first three fields are 0 only sets the loss coefficients, as at a bridge.
fn sets_roughness(line: Card) -> Bool {
  if line.kind() != "NC" { return table_kinds.has(line.kind()) }
  line.number(1) != 0 or line.number(2) != 0 or line.number(3) != 0
}

fn read_roughness(cards: [Card]) -> Roughness {
  tables = table_kinds.map(kind => cards.filter(each => each.kind() == kind))
  Roughness {
    numbers: numbers_on(cards, table_kinds),
    ends: tables.filter(lines => not lines.is_empty()).map(lines => table_end(lines)),
  }
}

// A table is a count, and then that many pairs of a roughness and the station that it holds up to.
// They run on from card to card, ten fields to each.
fn table_end(cards: [Card]) -> Number? {
  before_last = 2 * (try cards[0].number(1)).to_int(:down)
  if before_last <= 0 or before_last / 10 != cards.size - 1 { return none }
  cards[before_last / 10].number(before_last % 10 + 1)
}

// Field 7 of an X2 card repeats the last bridge table, which the section's offset then raises too.
pub fn repeats_bridge(cards: [Card]) -> Bool {
  cards.any(each => each.kind() == "X2" and each.number(7) != 0)
}

// The points whose stations are named by the section's roughness or bridge cards. Any number on the
// cards counts, whatever its field, since a chance match only keeps one more point.
pub fn Ties.named_points(self, shape: Ground) -> List<Point> {
  claim every point in result { @names(point.station) }
  claim every point in shape.points {
    if @names(point.station) { result.has(point) }
  }

  shape.points.filter(point => @roughness.numbers.has(point.station) or @bridge.has(point.station))
}

pub fn Ties.named_stations(self, shape: Ground) -> List<Number> {
  claim every station in result { @names(station) }
  claim every point in shape.points {
    if @names(point.station) { result.has(point.station) }
  }

  @named_points(shape).map(point => point.station)
}

// A resurveyed section is written with any width factor multiplied out.
pub fn Ties.check_can_be_resurveyed(self) {
  @check_can_be_restated()
  if @is_stretched { @check_factor_can_be_cleared() }
}

fn Ties.check_factor_can_be_cleared(self) {
  if not (@roughness.numbers.is_empty() and @bridge.is_empty()) {
    refuse("its NH, NK or BT cards depend on a width factor. Multiply that out by hand first")
  }
}

// Expanding a copy multiplies out the factor that it inherited, for it and every copy after it.
pub fn check_copies(original: Deck, all_ties: [Ties], fates: [Fate]) {
  var is_factor_cleared = false, copied = "resurveyed"
  for at, section in original.reach.sections {
    if fates[at] is not :kept {
      is_factor_cleared = all_ties[at].is_stretched
      copied = if fates[at] is :dropped { "dropped" } else { "resurveyed" }
    } else if section.source is :own(_) {
      is_factor_cleared = false
    } else if is_factor_cleared {
      all_ties[at].check_factor_can_be_cleared() catch e {
        id = number.show(original.entries[at].id)
        refuse("section {id} copies a {copied} one, and {e.reason}")
      }
    }
  }
}

// A table's first roughness holds from the left end, wherever that is, so only the right end can
// outrun it.
pub fn Ties.check_has_roughness(self, old_shape: Ground, new_shape: Ground) {
  last = new_shape.last_station()
  if last <= old_shape.last_station() { return }
  if not @roughness.ends.all(end => end is some(station) and last <= station) {
    refuse(
      "the survey carries the ground on to station {number.show(last)}, which its NH or NK cards "
        + "don't reach. Extend those first"
    )
  }
}

pub fn Ties.check_can_be_restated(self) {
  if @has_extra_points {
    refuse("X4 cards add points to it. Move those to the GR cards first")
  }
}

fn has_kind(cards: [Card], kinds: [Text]) -> Bool { cards.any(each => kinds.has(each.kind())) }

fn numbers_on(cards: [Card], kinds: [Text]) -> Set<Number> {
  var numbers = Set<Number>()
  for each in cards {
    if not kinds.has(each.kind()) { continue }
    for field in 1..=10 {
      if not each.is_blank(field) and each.number(field) is some(value) { numbers.add(value) }
    }
  }

  numbers
}
