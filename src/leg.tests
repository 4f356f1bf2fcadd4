fn at(northing: Coordinate, easting: Coordinate) -> Position { Position { northing, easting } }

// A leg from station 0 at the map's origin, which stops at both ends.
fn leg_to(station: Number, position: Position) -> Leg {
  Leg {
    start: Corner { station: 0, position: at(0, 0) },
    end: Corner { station, position },
    runs_back: false,
    runs_on: false,
  }
}

test "a station is in proportion along the leg, and a half rounds to even" {
  expect leg_to(400, at(300, 400)).foot(at(34, 37)).station() == 40
  expect leg_to(100, at(0, 100)).foot(at(1, 70.125)).station() == 70.12
  expect leg_to(100, at(0, 100)).foot(at(1, 70.135)).station() == 70.14
  expect leg_to(100.0001, at(0, 100)).foot(at(1, 0.005)).station() == 0.01
}

test "a leg stops at its ends, unless it runs on" {
  inner = leg_to(100, at(0, 100))
  expect inner.foot(at(0, -5)).station() == 0 and inner.foot(at(0, 105)).station() == 100
  expect Leg { ..inner, runs_back: true }.foot(at(0, -5)).station() == -5
  expect Leg { ..inner, runs_on: true }.foot(at(0, 105)).station() == 105
}

test "a shot that's just at the limit is within it" {
  foot = leg_to(500, at(300, 400)).foot(each(at(38, 34), at(-10, 0), at(300, 410)))
  expect foot.is_within(10) and not foot.is_within(9.9999999)
}

test "a length is likely from half to twice the difference in stations" {
  origin = Corner { station: 0, position: at(0, 0) }
  expect is_likely_length(origin, Corner { station: each(250, 1000), position: at(300, 400) })
  expect not is_likely_length(origin, Corner {
    station: each(249.9999999, 1000.0000001),
    position: at(300, 400),
  })

  expect not is_likely_length(origin, Corner { station: 1, position: at(0, 0) })
}

test "nothing overflows at the edges of the map" {
  across = Leg {
    start: Corner { station: -99_999_999, position: at(-100_000_000, -100_000_000) },
    end: Corner { station: 99_999_999, position: at(100_000_000, 100_000_000) },
    runs_back: true,
    runs_on: true,
  }

  far = across.foot(at(100_000_000, -100_000_000))
  expect is_likely_length(across.start, across.end) and far.station() == 0
  expect far.is_within(922_337_203_685) and not far.is_within(141_421_356)
  expect across.foot(at(99_999_999.999, -99_999_999.999)).is_nearer_than(far)
  expect not far.is_nearer_than(far)
}
