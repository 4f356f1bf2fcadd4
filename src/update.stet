// Applies the surveys to a deck, and drops sections from it.
import ./crest { Crest, are_crests_of, covers_old_rises, covers_rises }
import ./deck { Deck }
import ./drop
import ./ground { Ground }
import ./layout { reach_lengths }
import ./number { Number }
import ./reach { Fate, new_position }
import ./refusal { Refusal, refuse }
import ./rewrite
import ./rise { LeveeHeight, keeps_peaks }
import ./rules { keeps_rules }
import ./splice
import ./survey { Survey }
import ./thin
import ./ties { Ties }

// `shape` is what's written, and the crests are found on `unthinned`.
pub data Resurveyed { shape: Ground, unthinned: Ground, crests: List<Crest> }

// Each rise has a crest, and its peak wasn't thinned.
pub spec fn Resurveyed.minds_rises(self, levee_height: LeveeHeight) -> Bool {
  covers_rises(@unthinned, levee_height, @crests)
    and keeps_peaks(@unthinned, levee_height, @shape.points)
}

pub type Change = resurveyed(Resurveyed) | expanded | dropped | unchanged

// `changes` and `ties` have an item for each section, in the old deck's order.
pub data Update { contents: List<u8>, changes: List<Change>, ties: List<Ties> }

// A section's ground once any survey is in, and before it's thinned.
pub spec fn Change.full_ground(self, old_shape: Ground) -> Ground {
  if self is :resurveyed(made) { made.unthinned } else { old_shape }
}

pub fn update(
  original: Deck,
  surveys: Map<Number, Survey>,
  max_points: Size,
  levee_height: LeveeHeight,
  dropped: Set<Number> = Set(),
) -> Update {
  // Read back from the new cards, the sections are just those that weren't named, in their order.
  claim if succeeds {
    deck.read(result.contents) returns written
      and written.entries.size == drop.position(original, dropped, original.entries.size)
      and every at, entry in original.entries {
        if not dropped.has(entry.id) {
          written.entries[drop.position(original, dropped, at)].id == entry.id
        }
      }
  }

  // The river is as long as it was between any two of those, in each reach length.
  claim if succeeds {
    deck.read(result.contents) returns written and every name in reach_lengths {
      every from, lower in original.entries {
        every to, upper in original.entries {
          if not dropped.has(lower.id) and not dropped.has(upper.id) {
            written.distance(name, drop.position(original, dropped, to) + 1)
                - written.distance(name, drop.position(original, dropped, from) + 1)
              == original.distance(name, to + 1) - original.distance(name, from + 1)
          }
        }
      }
    }
  }

  // Read back from the new cards, a section that stays and that no survey names has exactly the
  // shape that it had.
  claim if succeeds {
    deck.read(result.contents) returns written and every at, entry in original.entries {
      if not surveys.has(entry.id) and not dropped.has(entry.id) {
        written.reach.shapes[drop.position(original, dropped, at)] == original.reach.shapes[at]
      }
    }
  }

  // One that a survey names keeps the rules for a resurveyed section, once its old stations are
  // rounded.
  claim if succeeds {
    deck.read(result.contents) returns written and every at, entry in original.entries {
      if surveys.get(entry.id) is some(surveyed) {
        keeps_rules(
          original.reach.shapes[at].rounded(),
          surveyed,
          result.ties[at],
          max_points,
          written.reach.shapes[drop.position(original, dropped, at)],
        )
      }
    }
  }

  // Each dropped number is that of exactly one section, which isn't the first and has no shots.
  claim if succeeds { drop.plan(original, dropped, surveys) returns _ }

  // No survey is passed over.
  claim if succeeds {
    every id, _ in surveys {
      any entry in original.entries { entry.id == id }
    }
  }

  // Just the surveyed sections are listed as resurveyed, each with its new shape and its crests.
  claim if succeeds { result.changes.size == original.entries.size }
  claim if succeeds {
    deck.read(result.contents) returns written and every at, entry in original.entries {
      if surveys.get(entry.id) is some(surveyed) {
        result.changes[at] is :resurveyed(made)
          and made.shape == written.reach.shapes[drop.position(original, dropped, at)]
          and are_crests_of(made.shape, surveyed.crests, made.crests)
          and made.minds_rises(levee_height)
          and covers_old_rises(
            original.reach.shapes[at].rounded(),
            surveyed.crests,
            levee_height,
            made.crests,
          )
          and not result.ties[at].has_extra_points
      } else {
        result.changes[at] is not :resurveyed(_)
      }
    }
  }

  // Just the named sections are listed as dropped.
  claim if succeeds {
    every at, entry in original.entries {
      (result.changes[at] is :dropped) == dropped.has(entry.id)
    }
  }

  claim if succeeds { identical(result.ties, ties.find(original, dropped)) }

  all_ties = ties.find(original, dropped)
  var fates = drop.plan(original, dropped, surveys)
  var changes = fates.map(fate => if fate is :dropped { Change.dropped } else { :unchanged })
  for id, surveyed in surveys {
    invariant every i, entry in original.entries {
      if dropped.has(entry.id) { fates[i] is :dropped } else { fates[i] is not :dropped }
    }

    invariant every i, entry in original.entries {
      surveys.has(entry.id) or fates[i] is not :resurveyed(_)
    }

    invariant every i, entry in original.entries {
      if surveys.get(entry.id) is some(done) and not _rest.has(entry.id) {
        fates[i] is :resurveyed(shape)
          and keeps_rules(original.reach.shapes[i].rounded(), done, all_ties[i], max_points, shape)
      }
    }

    invariant every i, entry in original.entries {
      if surveys.get(entry.id) is some(done) and not _rest.has(entry.id) {
        changes[i] is :resurveyed(made)
          and fates[i] == :resurveyed(made.shape)
          and are_crests_of(made.shape, done.crests, made.crests)
          and made.minds_rises(levee_height)
          and covers_old_rises(
            original.reach.shapes[i].rounded(),
            done.crests,
            levee_height,
            made.crests,
          )
          and not all_ties[i].has_extra_points
      } else if dropped.has(entry.id) {
        changes[i] is :dropped
      } else {
        changes[i] is :unchanged
      }
    }

    at = original.find(id)

    // Rounding comes first, so that a shot at an old station still replaces the point there.
    old_shape = original.reach.shapes[at].rounded()
    resurveyed = resurvey(old_shape, surveyed, all_ties[at], max_points, levee_height) catch e {
      refuse("section {number.show(id)}: {e.reason}")
    }

    fates[at] = :resurveyed(resurveyed.shape)
    changes[at] = :resurveyed(resurveyed)
  }

  prove every at in 0..=fates.size {
    new_position(fates, at) == drop.position(original, dropped, at)
  }

  ties.check_copies(original, all_ties, fates)
  rewritten = rewrite.rewrite(original, fates)
  for at in rewritten.expanded {
    all_ties[at].check_can_be_restated() catch e {
      refuse("section {number.show(original.entries[at].id)} has to be expanded, but {e.reason}")
    }

    changes[at] = :expanded
  }

  Update { contents: rewritten.contents, changes, ties: all_ties }
}

fn resurvey(
  old_shape: Ground,
  surveyed: Survey,
  tied: Ties,
  max_points: Size,
  levee_height: LeveeHeight,
) -> Resurveyed {
  claim if succeeds {
    keeps_rules(old_shape, surveyed, tied, max_points, result.shape)
  }

  claim if succeeds { are_crests_of(result.shape, surveyed.crests, result.crests) }
  claim if succeeds { result.minds_rises(levee_height) }
  claim if succeeds {
    covers_old_rises(old_shape, surveyed.crests, levee_height, result.crests)
  }

  claim if succeeds {
    not tied.has_extra_points and tied.check_can_be_resurveyed() returns _
  }

  // Each point that may be an unmarked crest is still there after thinning.
  claim if succeeds {
    splice.splice(old_shape, surveyed, tied.named_stations(old_shape)) returns spliced
      and result.unthinned == spliced
      and every point in crest.candidates(old_shape, spliced, result.crests, levee_height) {
        if spliced.points.has(point) { result.shape.points.has(point) }
      }
  }

  tied.check_can_be_resurveyed()

  // An old station that another card names gets a point again, if the survey has replaced it.
  spliced = splice.splice(old_shape, surveyed, tied.named_stations(old_shape))
  crests = crest.of_resurveyed(old_shape, spliced, surveyed.crests, levee_height)

  // Thinning keeps whatever may be a crest, and each point that a card names, even a surveyed one.
  required = crest.candidates(old_shape, spliced, crests, levee_height) + tied.named_points(spliced)
  shape = thin.thin(spliced, required, surveyed.shots(), max_points) catch e {
    refuse("{e.needed} of its points have to be kept, but --max-points is {max_points}")
  }

  tied.check_has_roughness(old_shape, shape)

  prove every point in spliced.points {
    if required.has(point) or rules.is_bank(spliced, point.station) { shape.points.has(point) }
  }

  prove every point in spliced.points {
    if tied.names(point.station) { shape.points.has(point) }
  }

  prove rules.keeps_landmarks(old_shape, surveyed, shape)
  prove rules.adds_nothing(old_shape, surveyed, tied, shape)
  prove rules.suits_other_cards(old_shape, surveyed, tied, shape)

  Resurveyed { shape, unthinned: spliced, crests }
}
