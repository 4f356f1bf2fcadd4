// Applies the surveys to a deck.
import ./crest { Crest }
import ./deck { Deck }
import ./ground { Ground }
import ./number { Number }
import ./refusal { Refusal, refuse }
import ./rewrite
import ./splice
import ./survey { Survey }
import ./thin
import ./ties { Ties }

// `removed` counts the points that thinning took out.
pub data Resurveyed { shape: Ground, crests: List<Crest>, removed: Int }

pub type Change = resurveyed(Resurveyed) | expanded | unchanged

// `changes` and `ties` have an item for each section, in the deck's order.
pub data Update { contents: List<u8>, changes: List<Change>, ties: List<Ties> }

pub fn update(original: Deck, surveys: Map<Number, Survey>, max_points: Size) -> Update {
  // Read back from the new cards, a section that no survey names has exactly the shape that it had.
  claim if succeeds {
    deck.read(result.contents) returns written
      and written.reach.shapes.size == original.reach.shapes.size
      and every at, entry in original.entries {
        if not surveys.has(entry.id) { written.reach.shapes[at] == original.reach.shapes[at] }
      }
  }

  all_ties = ties.find(original)
  var changes = List.filled(original.entries.size, Change.unchanged)
  var new_shapes = List<Ground?>.filled(original.entries.size, none)
  for id, surveyed in surveys {
    invariant every i, entry in original.entries { surveys.has(entry.id) or new_shapes[i] is none }

    at = original.find(id)
    resurveyed = {
      all_ties[at].check_can_be_restated()
      old_shape = original.reach.shapes[at]
      made = resurvey(old_shape, surveyed, all_ties[at].pinned_stations(old_shape), max_points)
      all_ties[at].check_has_roughness(old_shape, made.shape)
      made
    } catch e {
      refuse("section {number.show(id)}: {e.reason}")
    }

    new_shapes[at] = resurveyed.shape
    changes[at] = :resurveyed(resurveyed)
  }

  ties.check_copies(original, all_ties, new_shapes)
  rewritten = rewrite.rewrite(original, new_shapes)
  for at in rewritten.expanded {
    all_ties[at].check_can_be_restated() catch e {
      refuse("section {number.show(original.entries[at].id)} has to be expanded, but {e.reason}")
    }

    changes[at] = :expanded
  }

  Update { contents: rewritten.contents, changes, ties: all_ties }
}

fn resurvey(old_shape: Ground, surveyed: Survey, pinned: [Number], max_points: Size) -> Resurveyed {
  // Each marked crest that was spliced in is still there after thinning.
  claim if succeeds {
    splice.splice(old_shape, surveyed, pinned) returns spliced and every point in surveyed.crests {
      if spliced.points.has(point) { result.shape.points.has(point) }
    }
  }

  // So is each point that may be an unmarked one.
  claim if succeeds {
    splice.splice(old_shape, surveyed, pinned) returns spliced
      and every point in crest.candidates(spliced, surveyed.crests) {
        if spliced.points.has(point) { result.shape.points.has(point) }
      }
  }

  spliced = splice.splice(old_shape, surveyed, pinned)
  required = crest.candidates(spliced, surveyed.crests)
    + spliced.points.filter(point => pinned.has(point.station))
  shape = thin.thin(spliced, required, max_points) catch e {
    refuse("{e.needed} of its points have to be kept, but --max-points is {max_points}")
  }

  Resurveyed {
    shape,
    crests: crest.crests(spliced, surveyed.crests),
    removed: spliced.points.size - shape.points.size,
  }
}
