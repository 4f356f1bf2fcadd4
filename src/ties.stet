// How a section's other cards depend on its ground. Those cards are never rewritten, so a change
// has to leave them true, or be refused.
import ./card { Card }
import ./deck { Deck }
import ./ground { Ground }
import ./number { Number }
import ./refusal { refuse }

pub type Ties {
  // The numbers on its roughness (NH, NK) and bridge (BT) cards, among which are ground stations.
  roughness: Set<Number> = Set(),
  bridge: Set<Number> = Set(),
  // A width factor applies to it, or to a section that it copies.
  is_stretched: Bool = false,
  // X4 cards add points to it, or to a section that it copies. Those points aren't in its shape.
  pub readonly has_extra_points: Bool = false,
}

// Returns the ties of each section, in the deck's order.
pub fn find(original: Deck) -> List<Ties> {
  var found = List<Ties>(), previous = Ties {}, previous_header = 0
  for at, entry in original.entries {
    section = original.reach.sections[at]
    is_copy = section.source is :copied(_, _)

    // Roughness cards come before the header, and hold until the next ones.
    leading = original.cards[previous_header..entry.header]
    has_new_roughness = has_kind(leading, ["NC", "NH", "NK"])
    own = original.cards[entry.header..entry.end]
    previous = Ties {
      roughness: if has_new_roughness {
        numbers_on(leading, ["NH", "NK"])
      } else {
        previous.roughness
      },
      bridge: if repeats_bridge(own) { previous.bridge } else { numbers_on(own, ["BT"]) },
      is_stretched: section.factor != 1 or (is_copy and previous.is_stretched),
      has_extra_points: has_kind(own, ["X4"]) or (is_copy and previous.has_extra_points),
    }

    found.push(previous)
    previous_header = entry.header
  }

  found
}

// Field 7 of an X2 card repeats the last bridge table, which the section's offset then raises too.
pub fn repeats_bridge(cards: [Card]) -> Bool {
  cards.any(each => each.kind() == "X2" and each.number(7) != 0)
}

// The stations at which a resurveyed section has to go on having a point. Any number on the cards
// counts, whatever its field, since a chance match only keeps one more point.
pub fn Ties.pinned_stations(self, shape: Ground) -> List<Number> {
  if @is_stretched and not (@roughness.is_empty() and @bridge.is_empty()) {
    refuse("its NH, NK or BT cards depend on a width factor. Multiply that out by hand first")
  }

  shape.points.map(point => point.station).filter(at => @roughness.has(at) or @bridge.has(at))
}

pub fn Ties.check_can_be_restated(self) {
  if @has_extra_points {
    refuse("X4 cards add points to it. Move those to the GR cards first")
  }
}

fn has_kind(cards: [Card], kinds: [Text]) -> Bool { cards.any(each => kinds.has(each.kind())) }

fn numbers_on(cards: [Card], kinds: [Text]) -> Set<Number> {
  var numbers = Set<Number>()
  for each in cards {
    if not kinds.has(each.kind()) { continue }
    for field in 1..=10 {
      if not each.is_blank(field) and each.number(field) is some(value) { numbers.add(value) }
    }
  }

  numbers
}
