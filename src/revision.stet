// The whole job, apart from its files: the revised deck, and how its crests stand to the flood.
import ./deck { Deck }
import ./drop
import ./flood { Findings, Heights }
import ./number { Number }
import ./rise { LeveeHeight, Rise, is_not_behind, is_on_rise, is_rise, keeps_peaks }
import ./side { Side }
import ./survey { Survey }
import ./update { Update }

pub data Revision { updated: Update, findings: Findings }

pub fn revise(
  original: Deck,
  surveys: Map<Number, Survey>,
  heights: Heights,
  max_points: Size,
  levee_height: LeveeHeight,
  dropped: Set<Number> = Set(),
) -> Revision {
  // Each section that stays and has a flood height is compared with it on both sides, or is named
  // as left out.
  claim if succeeds {
    every at, entry in original.entries {
      if not dropped.has(entry.id) and heights.of(entry.id) is some(height) {
        if result.updated.ties[at].has_extra_points {
          result.findings.with_extra_points.has(entry.id)
        } else {
          every side: Side {
            any each in result.findings.comparisons {
              each.id == entry.id and each.flood == height and each.crest.side == side
            }
          }
        }
      }
    }
  }

  // Each crest that's reported is a point of that section in the new deck, beside its own height.
  claim if succeeds {
    deck.read(result.updated.contents) returns written
      and every each in result.findings.comparisons {
        heights.of(each.id) == each.flood and any at in 0..original.entries.size {
          original.entries[at].id == each.id
            and not dropped.has(each.id)
            and written.reach.shapes[drop.position(original, dropped, at)].points.has(
              each.crest.point
            )
        }
      }
  }

  // Every crest that a survey marks is reported.
  claim if succeeds {
    every id, surveyed in surveys {
      every point in surveyed.crests {
        any each in result.findings.comparisons { each.id == id and each.crest.point == point }
      }
    }
  }

  // So there's never an all clear while the water reaches one of those.
  claim if succeeds and result.findings.at_risk() == 0 {
    every id, surveyed in surveys {
      every point in surveyed.crests { heights.of(id) is some(height) and point.elevation > height }
    }
  }

  // In each section that's compared, every rise of the levee height has a crest that's reported.
  claim if succeeds {
    every at, entry in original.entries {
      shape = result.updated.changes[at].full_ground(original.reach.shapes[at])
      if not dropped.has(entry.id)
          and heights.of(entry.id) is not none
          and not result.updated.ties[at].has_extra_points {
        every levee: Rise {
          if is_rise(shape, levee_height, levee) {
            any each in result.findings.comparisons {
              each.id == entry.id and is_on_rise(shape, levee, each.crest.point)
            }
          }
        }
      }
    }
  }

  // So there's never an all clear while the water reaches the peak of one.
  claim if succeeds and result.findings.at_risk() == 0 {
    every at, entry in original.entries {
      shape = result.updated.changes[at].full_ground(original.reach.shapes[at])
      if not dropped.has(entry.id)
          and heights.of(entry.id) is some(water)
          and not result.updated.ties[at].has_extra_points {
        every levee: Rise {
          if is_rise(shape, levee_height, levee) { shape.points[levee.peak].elevation > water }
        }
      }
    }
  }

  // No survey makes an old rise go uncompared. Its side has a crest that's marked, or one that's
  // where the rise stood or nearer the river.
  claim if succeeds {
    every at, entry in original.entries {
      old_shape = original.reach.shapes[at].rounded()
      if surveys.get(entry.id) is some(surveyed) {
        every levee: Rise {
          if is_rise(old_shape, levee_height, levee) {
            any each in result.findings.comparisons {
              each.id == entry.id
                and each.crest.side == levee.side
                and (surveyed.crests.has(each.crest.point)
                  or is_not_behind(old_shape, levee, each.crest.point.station))
            }
          }
        }
      }
    }
  }

  // Every peak of a rise is in the new deck, whatever was thinned.
  claim if succeeds {
    deck.read(result.updated.contents) returns written
      and every at, change in result.updated.changes {
        dropped.has(original.entries[at].id)
          or keeps_peaks(
            change.full_ground(original.reach.shapes[at]),
            levee_height,
            written.reach.shapes[drop.position(original, dropped, at)].points,
          )
      }
  }

  updated = update.update(original, surveys, max_points, levee_height, dropped)
  Revision { findings: flood.compare(original, updated, heights, levee_height), updated }
}
