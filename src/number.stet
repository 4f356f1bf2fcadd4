// The numbers on a card. They're exact decimals, so that an offset never drifts as a float would.

// An eight-column field holds at most seven decimal places, or eight whole digits.
pub type Exact7 = Decimal(7)
pub type Number = Exact7 where -100_000_000 < it < 100_000_000

// A northing or an easting. One with eight whole digits may be rounded up to the limit.
pub type Thousandths = Decimal(3)
pub type Coordinate = Thousandths where -100_000_000 <= it <= 100_000_000

// A limit on how far apart two things may be.
pub type Distance = Exact7 where it > 0, "has to be above 0"

pub fn read(text: Str) -> Number? { in_range(try Exact7.read(text)) }

// Reads a station, to as many places as a field has room for.
pub fn read_to_fit(text: Str, width: Size) -> Number? {
  round_to_fit(try Exact7.from_float(try text.to_float(), :half_even), width)
}

// Rounds no further than the field needs, since that could take a surveyed station off an old point
// that it was meant to replace. Returns none if even a whole number is too long.
pub fn round_to_fit(value: Exact7, width: Size) -> Number? {
  claim if result is some(rounded) { -0.5 <= rounded - value <= 0.5 }

  for places in reverse 0..=7 {
    rounded = try in_range(try value.round(places, :half_even))
    if fit(rounded, width) is not none { return rounded }
  }

  none
}

// Reads an elevation and adds `shift`. The sum is rounded down, so that a crest under the water is
// never lifted above it.
pub fn read_down_to_hundredths(text: Str, shift: Exact7 = 0) -> Number? {
  claim if result is some(rounded) {
    read_measured(text) is some(measured) and -0.01 < rounded - measured - shift <= 0
  }

  measured = try read_measured(text)
  round_down_to_hundredths(try in_range(try shift.checked_add(measured)))
}

// A spreadsheet may give 112.1 as 112.09999999999999, so the seventh place is rounded up. That
// can't pass a flood height, with or without a shift, since neither has more places than that.
pub fn read_measured(text: Str) -> Number? {
  in_range(try Exact7.from_float(try text.to_float(), :ceiling))
}

// Reads a coordinate of up to eight whole digits, rounded to thousandths.
pub fn read_coordinate(text: Str) -> Coordinate? {
  measured = try with_seven_places(text).to_float()
  if measured.abs() >= 1e8 { return none }
  Coordinate.of(try Thousandths.from_float(measured, :half_even))
}

// A float keeps only 15 digits, so it could make a tie of something that isn't one. Here a 1 in the
// seventh place stands for any digits from there on that aren't 0.
fn with_seven_places(text: Str) -> Text {
  (whole, some(fraction)) = text.cut('.') else return text
  if fraction.size <= 7 or not fraction.bytes.all(digit => digit.is_digit()) { return text }
  "{whole}.{fraction[..6]}{if fraction[6..].trim_chars("0").is_empty() { 0 } else { 1 }}"
}

// The very lowest numbers would round out of range, and are left as they are.
pub fn round_down_to_hundredths(value: Number) -> Number {
  claim value - 0.01 < result <= value

  rounded = value.round(2, :floor) else panic("a Number is far from overflowing")
  in_range(rounded) else value
}

pub fn in_range(value: Exact7) -> Number? { Number.of(value) }

// Writes a number in full, without trailing zeros.
pub fn show(value: Exact7) -> Text { value.text().without_trailing_zeros() }

// Writes a number right-justified in a field, or returns none if that would lose a digit.
pub fn fit(value: Number, width: Size) -> Text? {
  var text = show(value)
  if text.size > width and -1 < value < 1 { text = text.replace("0.", ".") }
  if text.size > width { return none }
  text.pad_start(width)
}

expect read(".5") == 0.5
expect read("-12.") == -12
expect read("1 2") is none
expect read("100000000") is none
expect read_to_fit("112.34567890123456", 8) == 112.3457
expect read_to_fit("130.12499999999999", 8) == 130.125
expect read_to_fit("-99999999", 8) is none
expect read_to_fit("nan", 8) is none
expect read_down_to_hundredths("112.009") == 112
expect read_down_to_hundredths("-3.001") == -3.01
expect read_down_to_hundredths("112.09999999999999") == 112.1
expect read_down_to_hundredths("112.10000000000001") == 112.1
expect read_down_to_hundredths("inf") is none
expect read_down_to_hundredths("113.006", -0.796) == 112.21
expect read_down_to_hundredths("114.69999999999999", -2.6) == 112.1
expect read_down_to_hundredths("1", -1.0000001) == -0.01
expect read_down_to_hundredths("99999999", 1) is none
expect read_down_to_hundredths("99999999", 922_337_203_685) is none
expect read_coordinate("6700104.6625") == 6700104.662
expect read_coordinate("-6700104.66350000000") == -6700104.664
expect read_coordinate("16700104.66250000000001") == 16700104.663
expect read_coordinate("99999999.99999999999") == 100_000_000
expect read_coordinate("6.123233995736766e-17") == 0
expect read_coordinate("-100000000") is none
expect read_coordinate("nan") is none
expect round_down_to_hundredths(-99999999.999) == -99999999.999
expect fit(100, 6) == "   100"
expect fit(-0.1234, 6) == "-.1234"
expect fit(1000.25, 6) is none

test "a number that fits its field reads back the same" (units: i32, scale: u8) {
  value = in_range(Exact7.units(Int(units) * 10.pow(scale % 6))) else panic("it's in range")
  if fit(value, 8) is some(text) { expect text.size == 8 and read(text.trim()) == value }
}
