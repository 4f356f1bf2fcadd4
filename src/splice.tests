import random
import ./refusal { Refusal }
import ./samples { points, survey_file, terrain }

pub fn valley() -> Ground {
  terrain("0:8 10:12 20:9 30:9 50:1 70:9 80:9 90:12 100:8", 30, 70)
}

pub fn survey_of(stretches: [Text]) -> Survey {
  survey.read(survey_file(stretches)).get(1) else panic("it has points")
}

test "two levees are replaced, and the channel between them stays" {
  expect splice(valley(), survey_of(["5:8 12:14 20:9.5", "85:9 91:13 110:7"]))
    == terrain("0:8 5:8 12:14 20:9.5 30:9 50:1 70:9 80:9 85:9 91:13 110:7", 30, 70)
}

test "a bank that isn't marked keeps its station, on the new ground" {
  expect splice(valley(), survey_of(["20:10 35:9"]))
    == terrain("0:8 10:12 20:10 30:9.33 35:9 50:1 70:9 80:9 90:12 100:8", 30, 70)
}

test "rounding doesn't build up from one added point to the next" {
  expect splice(valley(), survey_of(["5:9 35:10"]), [10, 20, 20]).points[..6]
    == points("0:8 5:9 10:9.16 20:9.5 30:9.83 35:10")
}

test "a marked bank moves, but never past the other" {
  surveyed = survey_of(["20:10 35:9:left_bank"])
  expect splice(valley(), surveyed)
    == terrain("0:8 10:12 20:10 35:9 50:1 70:9 80:9 90:12 100:8", 35, 70)
  expect splice(valley(), survey_of(["80:9:left_bank"])) fails Refusal {
    reason: "the left bank is to the right of the right bank",
  }
}

test "no old point outlasts a stretch that was measured over it" (seed: u64) {
  var rng = random.new(seed)

  // The old station has as many places as a card could give it, and an instrument may read more.
  places = rng.between(0, 6)
  whole = rng.below(10.pow(7 - places))
  station = each(-1, 1) * (10.pow(7) * whole + 10.pow(7 - places) * rng.below(10.pow(places)))
  (from, to) =
    (station - rng.below(10.pow(rng.below(7))), station + rng.below(10.pow(rng.below(7))))
  spell = [station, from, to][..].map(units => number.show(number.Exact7.units(units)))
  if spell[0].size > 8 { return }

  before = terrain("-99999999:1 {spell[0]}:9 99999999:1", 99999999, 99999999)
  after = splice(before, survey_of(["{spell[1]}:5 {spell[2]}:5"]))
  expect after.points.all(point => point.elevation < 9)
}
