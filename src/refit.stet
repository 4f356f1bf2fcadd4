// Finds a width factor for an expanded copy whose stations are too long for their fields. They may
// not be rounded, but the same shape can be stated with other stations and another factor.
import ./card
import ./ground { Ground }
import ./layout { Header }
import ./number { Exact7, Number }
import ./reach { Section }

// The digits of a field make a number below this.
const digits_limit = 100_000_000

// `earlier` has the old deck's sections, up to and including this one. If no factor is exact, it
// returns the section as it is, and that's refused when the cards are written.
pub fn refitted(expanded: Section, earlier: [Section]) -> Section {
  :own(given) = expanded.source else panic("an expanded copy has its own ground")
  if given.unstretched(1) is not none { return expanded }

  wanted = given.adjusted(expanded.factor, 0) else panic("every section has a shape")
  for factor in likely_factors(wanted, earlier) {
    if not card.fits(Header.factor.field, factor) { continue }
    if wanted.unstretched(factor) is some(stated) {
      return Section { ..expanded, source: :own(stated), factor }
    }
  }

  expanded
}

// An exact factor divides the spacing of the stations, but for 2s and 5s. That spacing may have
// been rounded to seven places. So it's also worked out in full, from the last section with ground
// of its own and every factor since. Those that leave the stations most like that section's come
// first.
fn likely_factors(wanted: Ground, earlier: [Section]) -> List<Number> {
  start = earlier.find_last_where(section => section.source is :own(_))
    else panic("the first section has ground of its own")
  :own(root) = earlier[start].source else panic("that's how it was found")
  in_full = [spacing(root)] + earlier[start..].map(section => section.factor.units)

  var found = divisors(in_full)
  found.add_all(divisors([spacing(wanted)]))
  stretch = width(wanted) / width(root)
  found.keys()
    .flat_map(divisor => with_twos_and_fives(divisor))
    .sorted_by(factor => (F64(factor.units) / 1e7 - stretch).abs())
}

// The longest step that lands on every station, in units of the last place.
fn spacing(shape: Ground) -> Int {
  var step = 0
  for point in shape.points {
    step = step.gcd((point.station - shape.first_station()).units)
  }

  step
}

fn width(shape: Ground) -> F64 { F64((shape.last_station() - shape.first_station()).units) }

// A number's prime factors, with repeats, other than 2 and 5.
fn other_primes(whole: Int) -> List<Int> {
  var primes = List<Int>(), rest = whole, trial = 2
  while trial * trial <= rest {
    if rest % trial == 0 {
      primes.push(trial)
      rest /= trial
    } else {
      trial += 1
    }
  }

  if rest > 1 { primes.push(rest) }
  primes.filter(prime => prime != 2 and prime != 5)
}

// The divisors of the parts' product that have no 2 or 5 in them, and that a field could hold. The
// rest of the product is left in the distances, which have at most 16 digits. So if it has more
// than 24, none would do.
fn divisors(parts: [Int]) -> Set<Int> {
  primes = parts.flat_map(part => other_primes(part))
  if primes.sum(prime => F64(prime).log10()) > 24 { return Set() }

  var found = Set.of([1])
  for prime in primes {
    found.extend(
      found.keys().filter(each => each <= digits_limit / prime).map(each => each * prime)
    )
  }

  found
}

// Each number that's `divisor` times some 2s and 5s, in units of the last place.
fn with_twos_and_fives(divisor: Int) -> List<Number> {
  var found = List<Number>(), doubled = divisor
  while number.in_range(Exact7.units(doubled)) is not none {
    var units = doubled
    while number.in_range(Exact7.units(units)) is some(factor) {
      found.push(factor)
      units *= 5
    }

    doubled *= 2
  }

  found
}
