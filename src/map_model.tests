// A slow, plain model of placing shots, on a small grid where ties are common. It shares no code
// with the program: it lists each place that could be the nearest, and measures to it directly.
pub data Peg { north: Int, east: Int }
pub data Bend { station: Int, peg: Peg }

// The denominator is above 0.
pub data Fraction { numerator: Int, denominator: Int }

fn Fraction.minus(self, other: Fraction) -> Int {
  @numerator * other.denominator - other.numerator * @denominator
}

pub data Candidate { squared_distance: Fraction, station: Fraction }

// The place that's `part / whole` of the way from one bend to the next.
fn candidate(from: Bend, to: Bend, part: Int, whole: Int, shot: Peg) -> Candidate {
  north = from.peg.north * (whole - part) + to.peg.north * part - shot.north * whole
  east = from.peg.east * (whole - part) + to.peg.east * part - shot.east * whole
  Candidate {
    squared_distance: Fraction {
      numerator: north * north + east * east,
      denominator: whole * whole,
    },
    station: Fraction {
      numerator: from.station * (whole - part) + to.station * part,
      denominator: whole,
    },
  }
}

pub fn squared_distance(a: Peg, b: Peg) -> Int {
  (a.north - b.north).pow(2) + (a.east - b.east).pow(2)
}

// The nearest place is a bend, or else it's square to the shot, which the law of cosines finds.
pub fn nearest(bends: [Bend], shot: Peg) -> Candidate {
  var found = bends.map(bend => candidate(bend, bend, 0, 1, shot))
  for at in 1..bends.size {
    (from, to) = (bends[at - 1], bends[at])
    length = squared_distance(from.peg, to.peg)
    part = squared_distance(from.peg, shot) + length - squared_distance(to.peg, shot)
    if (part >= 0 or at == 1) and (part <= 2 * length or at == bends.size - 1) {
      found.push(candidate(from, to, part, 2 * length, shot))
    }
  }

  found.sort_with((a, b) => {
    (a.squared_distance.minus(b.squared_distance), a.station.minus(b.station)) < (0, 0)
  })

  found[0]
}

pub fn Candidate.is_within(self, limit: Int) -> Bool {
  @squared_distance.numerator <= limit * limit * @squared_distance.denominator
}

pub fn Candidate.hundredths(self) -> Int {
  @station.numerator.mul_div(100, @station.denominator, :half_even) else panic("it's small")
}
