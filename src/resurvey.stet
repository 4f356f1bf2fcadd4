// Puts a survey into one section: splices it in, finds the crests, and thins the ground.
import ./crest { Crest, are_crests_of, covers_old_rises, covers_rises }
import ./ground { Ground }
import ./refusal { refuse }
import ./rise { LeveeHeight, keeps_peaks }
import ./rules { keeps_rules }
import ./splice
import ./survey { Survey }
import ./thin
import ./ties { Ties }

// `shape` is what's written, and the crests are found on `unthinned`.
pub data Resurveyed { shape: Ground, unthinned: Ground, crests: List<Crest> }

// Each rise has a crest, and its peak wasn't thinned.
pub spec fn Resurveyed.minds_rises(self, levee_height: LeveeHeight) -> Bool {
  covers_rises(@unthinned, levee_height, @crests)
    and keeps_peaks(@unthinned, levee_height, @shape.points)
}

// All that `resurvey` promises of a section, for the claims about a whole deck to build on.
pub spec fn Resurveyed.is_right_for(
  self,
  old_shape: Ground,
  surveyed: Survey,
  tied: Ties,
  max_points: Size,
  levee_height: LeveeHeight,
) -> Bool {
  keeps_rules(old_shape, surveyed, tied, max_points, @shape)
    and are_crests_of(@shape, surveyed.crests, @crests)
    and @minds_rises(levee_height)
    and covers_old_rises(old_shape, surveyed.crests, levee_height, @crests)
    and not tied.has_extra_points
}

pub fn resurvey(
  old_shape: Ground,
  surveyed: Survey,
  tied: Ties,
  max_points: Size,
  levee_height: LeveeHeight,
) -> Resurveyed {
  claim if succeeds {
    result.is_right_for(old_shape, surveyed, tied, max_points, levee_height)
  }

  claim if succeeds { tied.check_can_be_resurveyed() returns _ }

  // Each point that may be an unmarked crest is still there after thinning.
  claim if succeeds {
    splice.splice(old_shape, surveyed, tied.named_stations(old_shape)) returns spliced
      and result.unthinned == spliced
      and every point in crest.candidates(old_shape, spliced, result.crests, levee_height) {
        if spliced.points.has(point) { result.shape.points.has(point) }
      }
  }

  tied.check_can_be_resurveyed()

  // An old station that another card names gets a point again, if the survey has replaced it.
  spliced = splice.splice(old_shape, surveyed, tied.named_stations(old_shape))
  crests = crest.of_resurveyed(old_shape, spliced, surveyed.crests, levee_height)

  // Thinning keeps whatever may be a crest, and each point that a card names, even a surveyed one.
  required = crest.candidates(old_shape, spliced, crests, levee_height) + tied.named_points(spliced)
  shape = thin.thin(spliced, required, surveyed.shots(), max_points) catch e {
    refuse("{e.needed} of its points have to be kept, but --max-points is {max_points}")
  }

  tied.check_has_roughness(old_shape, shape)

  prove every point in spliced.points {
    if tied.names(point.station) { shape.points.has(point) }
  }

  prove rules.keeps_landmarks(old_shape, surveyed, shape)
  prove rules.adds_nothing(old_shape, surveyed, tied, shape)
  prove rules.suits_other_cards(old_shape, surveyed, tied, shape)

  Resurveyed { shape, unthinned: spliced, crests }
}
