// Applies the surveys to a deck, and drops sections from it.
import ./crest { are_crests_of, covers_old_rises }
import ./deck { Deck }
import ./drop
import ./ground { Ground }
import ./layout { reach_lengths }
import ./number { Number }
import ./reach { Fate, new_position }
import ./refusal { Refusal, refuse }
import ./resurvey { Resurveyed, resurvey }
import ./rewrite
import ./rise { LeveeHeight }
import ./rules { keeps_rules }
import ./survey { Survey }
import ./ties { Ties }

pub type Change = resurveyed(Resurveyed) | expanded | dropped | unchanged

// `changes` and `ties` have an item for each section, in the old deck's order.
pub data Update { contents: List<u8>, changes: List<Change>, ties: List<Ties> }

// A section's ground once any survey is in, and before it's thinned.
pub spec fn Change.full_ground(self, old_shape: Ground) -> Ground {
  if self is :resurveyed(made) { made.unthinned } else { old_shape }
}

pub fn update(
  original: Deck,
  surveys: Map<Number, Survey>,
  max_points: Size,
  levee_height: LeveeHeight,
  dropped: Set<Number> = Set(),
) -> Update {
  // Read back from the new cards, the sections are just those that weren't named, in their order.
  claim if succeeds {
    deck.read(result.contents) returns written
      and written.entries.size == drop.position(original, dropped, original.entries.size)
      and every at, entry in original.entries {
        if not dropped.has(entry.id) {
          written.entries[drop.position(original, dropped, at)].id == entry.id
        }
      }
  }

  // The river is as long as it was between any two of those, in each reach length.
  claim if succeeds {
    deck.read(result.contents) returns written and every name in reach_lengths {
      every from, lower in original.entries {
        every to, upper in original.entries {
          if not dropped.has(lower.id) and not dropped.has(upper.id) {
            written.distance(name, drop.position(original, dropped, to) + 1)
                - written.distance(name, drop.position(original, dropped, from) + 1)
              == original.distance(name, to + 1) - original.distance(name, from + 1)
          }
        }
      }
    }
  }

  // Read back from the new cards, a section that stays and that no survey names has exactly the
  // shape that it had.
  claim if succeeds {
    deck.read(result.contents) returns written and every at, entry in original.entries {
      if not surveys.has(entry.id) and not dropped.has(entry.id) {
        written.reach.shapes[drop.position(original, dropped, at)] == original.reach.shapes[at]
      }
    }
  }

  // One that a survey names keeps the rules for a resurveyed section, once its old stations are
  // rounded.
  claim if succeeds {
    deck.read(result.contents) returns written and every at, entry in original.entries {
      if surveys.get(entry.id) is some(surveyed) {
        keeps_rules(
          original.reach.shapes[at].rounded(),
          surveyed,
          result.ties[at],
          max_points,
          written.reach.shapes[drop.position(original, dropped, at)],
        )
      }
    }
  }

  // Each dropped number is that of exactly one section, which isn't the first and has no shots.
  claim if succeeds { drop.check(original, dropped, surveys) returns _ }

  // No survey is passed over.
  claim if succeeds {
    every id, _ in surveys {
      any entry in original.entries { entry.id == id }
    }
  }

  // Just the surveyed sections are listed as resurveyed, each with its new shape and its crests.
  claim if succeeds { result.changes.size == original.entries.size }
  claim if succeeds {
    deck.read(result.contents) returns written and every at, entry in original.entries {
      if surveys.get(entry.id) is some(surveyed) {
        result.changes[at] is :resurveyed(made)
          and made.shape == written.reach.shapes[drop.position(original, dropped, at)]
          and are_crests_of(made.shape, surveyed.crests, made.crests)
          and made.minds_rises(levee_height)
          and covers_old_rises(
            original.reach.shapes[at].rounded(),
            surveyed.crests,
            levee_height,
            made.crests,
          )
          and not result.ties[at].has_extra_points
      } else {
        result.changes[at] is not :resurveyed(_)
      }
    }
  }

  // Just the named sections are listed as dropped.
  claim if succeeds {
    every at, entry in original.entries {
      (result.changes[at] is :dropped) == dropped.has(entry.id)
    }
  }

  claim if succeeds { identical(result.ties, ties.find(original, dropped)) }

  all_ties = ties.find(original, dropped)
  drop.check(original, dropped, surveys)
  var changes = plan_changes(original, surveys, all_ties, max_points, levee_height, dropped)
  fates = changes.map(change => change.fate())

  prove every at in 0..=fates.size {
    new_position(fates, at) == drop.position(original, dropped, at)
  }

  ties.check_copies(original, all_ties, fates)
  rewritten = rewrite.rewrite(original, fates)
  for at in rewritten.expanded {
    all_ties[at].check_can_be_restated() catch e {
      refuse("section {number.show(original.entries[at].id)} has to be expanded, but {e.reason}")
    }

    changes[at] = :expanded
  }

  Update { contents: rewritten.contents, changes, ties: all_ties }
}

// Which sections are resurveyed or dropped. Writing the cards then shows which have to be expanded.
fn plan_changes(
  original: Deck,
  surveys: Map<Number, Survey>,
  all_ties: [Ties],
  max_points: Size,
  levee_height: LeveeHeight,
  dropped: Set<Number>,
) -> List<Change> {
  proved require all_ties.size == original.entries.size

  var changes =
    original.entries.map(entry => if dropped.has(entry.id) { Change.dropped } else { :unchanged })
  for id, surveyed in surveys {
    invariant every i, entry in original.entries {
      before = original.reach.shapes[i].rounded()
      if surveys.get(entry.id) is some(done) and not _rest.has(entry.id) {
        changes[i] is :resurveyed(made)
          and made.is_right_for(before, done, all_ties[i], max_points, levee_height)
      } else {
        if dropped.has(entry.id) { changes[i] is :dropped } else { changes[i] is :unchanged }
      }
    }

    at = original.find(id)

    // Rounding comes first, so that a shot at an old station still replaces the point there.
    old_shape = original.reach.shapes[at].rounded()
    resurveyed = resurvey(old_shape, surveyed, all_ties[at], max_points, levee_height) catch e {
      refuse("section {number.show(id)}: {e.reason}")
    }

    changes[at] = :resurveyed(resurveyed)
  }

  changes
}

// The part of a change that writing the cards needs.
fn Change.fate(self) -> Fate {
  match self {
    :resurveyed(made) => :resurveyed(made.shape)
    :dropped => :dropped
    :expanded | :unchanged => :kept
  }
}
