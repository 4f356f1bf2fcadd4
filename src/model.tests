// A slow, plain model of a deck and of splicing, for tests to compare with. It shares no code with
// the program: it reads the columns by itself, and works in whole ten-millionths.
pub const unit = 10_000_000
pub const hundredth = 100_000

pub data Spot { station: Int, elevation: Int }
pub data Slice { spots: List<Spot>, left_bank: Int, right_bank: Int }

// A section's survey. Its stretches run from left to right.
pub data Shots {
  stretches: List<List<Spot>>,
  crests: List<Spot>,
  left_bank: Int?,
  right_bank: Int?,
}

pub fn units(text: Str) -> Int {
  if text.is_empty() { return 0 }
  ((text.to_float() else panic("not a number")) * F64(unit)).round().to_int()
    else panic("too large")
}

pub fn decimal(value: Int) -> Text {
  (F64(value) / F64(unit)).to_fixed(7).without_trailing_zeros()
}

fn field(line: Str, number: Int) -> Int {
  units(line.pad_end(80)[max(2, 8 * number - 8)..8 * number].trim())
}

// Reads a deck as the river model would, and expects each count to match the pairs under it.
pub fn read(text: Str) -> List<Slice> {
  var slices = List<Slice>()
  for block in text.split_text("X1").list()[1..] {
    lines = "X1{block}".lines()
    var spots = List<Spot>()
    for line in lines.filter(each => each.starts_with("GR")) {
      expect line.size <= 80
      for pair in 0..line.size / 16 {
        spots.push(Spot {
          elevation: field(line, 2 * pair + 1),
          station: field(line, 2 * pair + 2),
        })
      }
    }

    header = lines[0]
    expect field(header, 2) == unit * spots.size
    var slice = Slice { spots, left_bank: field(header, 3), right_bank: field(header, 4) }
    if slice.spots.is_empty() {
      slice = slices[slices.size - 1].with_banks(slice.left_bank, slice.right_bank)
    }

    origin = slice.spots[0].station
    factor = if field(header, 8) == 0 { unit } else { field(header, 8) }
    slice.left_bank = origin + share(slice.left_bank - origin, factor, unit)
    slice.right_bank = origin + share(slice.right_bank - origin, factor, unit)
    for edit spot in slice.spots {
      spot.station = origin + share(spot.station - origin, factor, unit)
      spot.elevation += field(header, 9)
    }

    slices.push(slice)
  }

  slices
}

// Each section's number, and how far it is from the first along each of the three reach lengths.
pub fn distances(text: Str) -> List<(Int, List<Int>)> {
  headers = text.lines().filter(line => line.starts_with("X1"))
  List.filled_by(headers.size, at => {
    along = List.filled_by(3, path => headers[1..=at].sum(header => field(header, 5 + path)))
    (field(headers[at], 1) / unit, along)
  })
}

fn share(amount: Int, part: Int, whole: Int) -> Int {
  amount.mul_div(part, whole, :half_even) else panic("too large")
}

// A bank of 0 stays as it is.
pub fn Slice.with_banks(self, left_bank: Int, right_bank: Int) -> Slice {
  Slice {
    spots: @spots,
    left_bank: if left_bank == 0 { @left_bank } else { left_bank },
    right_bank: if right_bank == 0 { @right_bank } else { right_bank },
  }
}

pub fn Slice.end(self) -> Int { @spots[@spots.size - 1].station }

pub fn Slice.stations_among(self, stations: [Int]) -> List<Int> {
  stations.filter(station => @spots.any(spot => spot.station == station))
}

pub fn Slice.has_sound_banks(self) -> Bool {
  @spots[0].station <= @left_bank <= @right_bank <= @end()
}

// Whether cards with this width factor could state every station exactly.
pub fn Slice.fits_cards(self, factor: Int) -> Bool {
  origin = @spots[0].station
  stations = @spots.map(spot => spot.station) + [@left_bank, @right_bank]
  stations.all(station => {
    written = rounded(origin + share(station - origin, unit, factor))
    origin + share(written - origin, factor, unit) == station
  })
}

// The nearest station that has no more digits than eight columns hold. The rivers' are all above 1.
fn rounded(station: Int) -> Int {
  step = 10.pow("{station / unit}".size)
  share(station, 1, step) * step
}

// The old ground, as a resurveyed section takes it.
pub fn Slice.rounded(self) -> Slice {
  Slice {
    spots: @spots.map(spot => Spot { ..spot, station: rounded(spot.station) }),
    left_bank: rounded(@left_bank),
    right_bank: rounded(@right_bank),
  }
}

pub fn Slice.channel(self) -> List<Spot> {
  @spots.filter(spot => @left_bank <= spot.station <= @right_bank)
}

fn at_station(spots: [Spot], station: Int) -> List<Spot> {
  spots.filter(spot => spot.station == station)
}

// The section as it should be before any thinning, worked out one station at a time.
// `named` has the stations that its other cards name.
pub fn spliced(before: Slice, shots: Shots, named: [Int]) -> Slice {
  line = joined(before, shots)
  (left_bank, right_bank) =
    (shots.left_bank else before.left_bank, shots.right_bank else before.right_bank)
  var spots = copy line
  for station in before.stations_among(named) + [left_bank, right_bank] {
    if at_station(spots, station).is_empty() { spots.push(spot_on(line, station)) }
  }

  Slice { spots: spots.sorted_by(spot => spot.station), left_bank, right_bank }
}

// The old and the surveyed spots, with none added between them.
fn joined(before: Slice, shots: Shots) -> List<Spot> {
  var stations = (before.spots + shots.stretches.join([])).map(spot => spot.station).sorted()
  stations.dedup()
  stations.flat_map(station => spots_at(before, shots, station))
}

// The old spots that the ground climbs straight to, from a marked crest at an end of its stretch.
pub fn spots_over_crests(before: Slice, shots: Shots) -> List<Spot> {
  line = joined(before, shots)
  ends = shots.stretches.flat_map(stretch => [stretch[0], stretch[stretch.size - 1]])
  var found = List<Spot>()
  for at, spot in line {
    if not (ends.has(spot) and shots.crests.has(spot)) { continue }
    for step in [-1, 1] {
      next = line.get(at + step) else continue
      is_old = not shots.stretches.any(stretch => stretch.has(next))
      if is_old and next.elevation > spot.elevation { found.push(next) }
    }
  }

  found
}

fn spots_at(before: Slice, shots: Shots, station: Int) -> List<Spot> {
  had = at_station(before.spots, station)
  stretch = shots.stretches.first_where(
    each => each[0].station <= station <= each[each.size - 1].station
  ) else return had

  spots = at_station(stretch, station)
  heights = had.map(spot => spot.elevation).sorted()
  if heights.first() == heights.last() { return spots }
  (is_first, is_last) =
    (station == stretch[0].station, station == stretch[stretch.size - 1].station)
  if not is_first and not is_last { return spots }
  shots_there = if is_first and is_last and slope(spots) * slope(had) < 0 {
    spots.reversed()
  } else {
    spots
  }

  // Shots at the end of a stretch leave the rest of an old wall standing, but not above its top.
  // Different ones replace it all if one would be its new top, and otherwise never remove the top.
  top = heights[heights.size - 1]
  likeliest = shots_there
      .map(shot => heights.reversed().sorted_by(height => (height - shot.elevation).abs())[0])
      .max()
    else panic("an end was shot")
  is_top = likeliest == top or shots_there.any(shot => shots.crests.has(shot))
  is_one = shots_there.all(shot => shot == shots_there[0])
  if is_top and not is_one { return shots_there }

  var wall = copy had
  wall.dedup()
  at = if is_first and is_last {
    position(wall, Spot { station, elevation: if is_top { top } else { likeliest } })
  } else if is_first {
    wall.size - 1
  } else {
    0
  }

  var behind = copy wall[..at], ahead = copy wall[at + 1..]
  if not is_one and wall[at].elevation == top {
    if is_first { behind.push(wall[at]) } else { ahead.insert(0, wall[at]) }
  }

  if is_top {
    behind.retain(spot => spot.elevation <= shots_there[0].elevation)
    ahead.retain(spot => spot.elevation <= shots_there[0].elevation)
  }

  behind.push(shots_there[0])
  ahead.insert(0, shots_there[shots_there.size - 1])
  behind.dedup()
  ahead.dedup()
  behind + shots_there[1..] + ahead[1..]
}

fn slope(wall: [Spot]) -> Int { (wall[wall.size - 1].elevation - wall[0].elevation).sign() }

fn spot_on(line: [Spot], station: Int) -> Spot {
  left = line.last_where(spot => spot.station < station) else panic("it's on the ground")
  right = line.first_where(spot => spot.station > station) else panic("it's on the ground")
  rise =
    share(right.elevation - left.elevation, station - left.station, right.station - left.station)
  Spot { station, elevation: (left.elevation + rise).floor_div(hundredth) * hundredth }
}

// How far a stretch is above the old ground at one of its stations, or none if it's beyond it.
pub fn step(before: Slice, stretch: [Spot], station: Int) -> Int? {
  shot = at_station(stretch, station).map(spot => spot.elevation).max() else panic("it was shot")
  var heights = at_station(before.spots, station).map(spot => spot.elevation)
  for at in 1..before.spots.size {
    (left, right) = (before.spots[at - 1], before.spots[at])
    if not (left.station < station < right.station) { continue }
    weighted = i128(left.elevation) * (right.station - station)
      + i128(right.elevation) * (station - left.station)
    heights.push(hundredth * Int(weighted.floor_div(hundredth * (right.station - left.station))))
  }

  shot - try heights.max()
}

// Whether a step of the survey passes over the lowest point, across more than half of the channel's
// width and above half of its depth. If no shot in the channel is within a tenth of that depth of
// the bed, it's a fifth of the width and a tenth of the depth. A step that's above half of the
// depth passes over the lowest point if the ground under it comes within a tenth of the depth of
// that.
pub fn jumps_channel(before: Slice, stretch: [Spot]) -> Bool {
  low = before.channel().min_by(spot => spot.elevation) else return false
  top = before.channel().max_by(spot => spot.elevation) else return false
  depth = top.elevation - low.elevation
  bed = low.elevation + depth / 10
  shots = Slice { ..before, spots: stretch }.channel()
  (across, above) = if shots.any(spot => spot.elevation <= bed) { (2, 2) } else { (5, 10) }
  for at in 1..stretch.size {
    (from, to) = (stretch[at - 1], stretch[at])
    width = min(to.station, before.right_bank) - max(from.station, before.left_bank)
    height = min(from.elevation, to.elevation) - low.elevation
    passes_over = from.station < low.station < to.station
      or (2 * height > depth and before.comes_down_to(bed, from.station, to.station))
    if passes_over
        and across * width > before.right_bank - before.left_bank
        and above * height > depth {
      return true
    }
  }

  false
}

// The ground is lowest at one of its spots, or at an end of the part that's asked about.
fn Slice.comes_down_to(self, level: Int, from: Int, to: Int) -> Bool {
  (start, end) = (max(from, @left_bank), min(to, @right_bank))
  if start >= end { return false }
  if @channel().any(spot => from < spot.station < to and spot.elevation <= level) { return true }

  after_start = @spots.find_where(spot => spot.station > start) else panic("the end is after it")
  at_end = @spots.find_where(spot => spot.station >= end) else panic("a bank is on the ground")
  [(after_start, start), (at_end, end)].any(((at, station)) => {
    (left, right) = (@spots[at - 1], @spots[at])
    i128(left.elevation - level) * (right.station - station)
        + i128(right.elevation - level) * (station - left.station)
      <= 0
  })
}

// The lowest spot of the channel divides the sides.
pub fn Slice.is_on_left(self, spot: Spot) -> Bool {
  low = @channel().min_by(each => each.elevation) else panic("a bank has a spot")
  position(@spots, spot) <= position(@spots, low)
}

// Where a side's bank is taken to be: at the innermost peak inside it that counts, if any does.
fn Slice.limit(self, is_left: Bool, height: Int) -> Int {
  (bank, sign) = if is_left { (@left_bank, 1) } else { (@right_bank, -1) }
  low = @channel().min_by(spot => spot.elevation) else return bank
  low_at = position(@spots, low)
  counted = @all_mounds(is_left, height).filter(mound => {
    @left_bank < mound.peak.station < @right_bank
      and mound.behind.size < (if is_left { low_at } else { @spots.size - 1 - low_at })
      and mound.falls_beyond(bank, sign, height)
  })

  counted.map(mound => mound.peak.station).max_by(station => sign * station) else bank
}

// Walks away from the river, stopping at the bank on the way, until the ground is above the peak.
fn Mound.falls_beyond(self, bank: Int, sign: Int, height: Int) -> Bool {
  var last = @peak
  for spot in @behind {
    if sign * spot.station < sign * bank < sign * last.station {
      (near, far) = ((last.station - bank).abs(), (spot.station - bank).abs())
      weighted = i128(last.elevation) * far + i128(spot.elevation) * near
      if weighted <= i128(@peak.elevation - height) * (near + far) { return true }
    }

    if spot.elevation > @peak.elevation { return false }
    if sign * spot.station <= sign * bank and spot.elevation <= @peak.elevation - height {
      return true
    }

    last = spot
  }

  false
}

// A side's spots, as far as the bank, and on over the top of any rise that the bank is on.
fn Slice.inward(self, is_left: Bool, height: Int) -> List<Spot> {
  limit = @limit(is_left, height)
  (outside, inside) = if is_left {
    (@spots.filter(spot => spot.station <= limit), @channel().filter(spot => spot.station > limit))
  } else {
    (
      @spots.filter(spot => spot.station >= limit).reversed(),
      @channel().filter(spot => spot.station < limit).reversed(),
    )
  }

  var levels = outside.map(spot => spot.elevation)
  levels.dedup()
  bank = levels.pop() else panic("a bank is on the ground")
  if levels.last() is some(behind) and behind > bank { return outside }
  for at, spot in inside {
    if spot.elevation < bank { return outside + inside[..at] }
  }

  outside
}

// The height and position of the spot that stands highest above the land behind it.
fn tallest(inward: [Spot]) -> (Int, Int) {
  ranks = List.filled_by(inward.size, at => {
    behind = inward[..=at].map(spot => spot.elevation).min() else panic("it has a spot")
    (inward[at].elevation - behind, inward[at].elevation, at)
  })

  (height, _, at) = ranks.max() else panic("a bank is on the ground")
  (height, at)
}

// The tallest spot on a side. If that's behind the levee that the side had before, there's also the
// highest spot from that levee's landward foot in.
pub fn Slice.inferred_crests(self, before: Slice, is_left: Bool, levee_height: Int) -> List<Spot> {
  (now, then) = (@inward(is_left, levee_height), before.inward(is_left, levee_height))
  best = now[tallest(now).1]
  (height, top) = tallest(then)
  if height == 0 { return [best] }

  var foot = top
  while 2 * (then[top].elevation - then[foot].elevation) < height { foot -= 1 }
  sign = if is_left { 1 } else { -1 }
  site = now.filter(spot => sign * spot.station >= sign * then[foot].station)
  if site.is_empty() or site.has(best) { return [best] }
  [best, site.sorted_by(spot => -spot.elevation)[0]]
}

// The spots that the ground passes from `at`, a step at a time, before it has fallen by `height`.
// Returns none if it never falls that far.
fn Slice.before_fall(self, at: Int, step: Int, height: Int) -> List<Spot>? {
  var passed = List<Spot>()
  loop {
    next = try @spots.get(at + step * (passed.size + 1))
    if next.elevation <= @spots[at].elevation - height { return passed }
    passed.push(next)
  }
}

// `slopes` has the peak, and the spots that come before either fall. `behind` has all of the spots
// that are farther from the river than the peak, nearest first.
pub data Mound { peak: Spot, slopes: List<Spot>, behind: List<Spot> }

// A side's rises that stand `height` or more above the ground on both sides.
pub fn Slice.mounds(self, is_left: Bool, height: Int) -> List<Mound> {
  limit = @limit(is_left, height)
  @all_mounds(is_left, height).filter(mound => if is_left {
    mound.peak.station <= limit
  } else {
    mound.peak.station >= limit
  })
}

// The same, wherever the banks are.
fn Slice.all_mounds(self, is_left: Bool, height: Int) -> List<Mound> {
  var found = List<Mound>()
  for at, peak in @spots {
    toward = @before_fall(at, if is_left { 1 } else { -1 }, height) else continue
    away = @before_fall(at, if is_left { -1 } else { 1 }, height) else continue
    if toward.any(spot => spot.elevation >= peak.elevation) { continue }
    if away.any(spot => spot.elevation > peak.elevation) { continue }
    behind = if is_left { @spots[..at].reversed() } else { copy @spots[at + 1..] }
    found.push(Mound { peak, slopes: toward + away + [peak], behind })
  }

  found
}

// For each of a side's old rises that has none of the `listed` crests between halfway down its back
// slope and the bank, the highest spot there.
pub fn Slice.remains(
  self,
  before: Slice,
  is_left: Bool,
  height: Int,
  listed: [Spot],
) -> List<Spot> {
  sign = if is_left { 1 } else { -1 }
  inward = if is_left { copy @spots } else { @spots.reversed() }
  var found = List<Spot>()
  for Mound { peak, behind, .. } in before.mounds(is_left, height) {
    var toe = peak.elevation
    for spot in behind {
      if toe <= peak.elevation - height and spot.elevation > toe { break }
      toe = spot.elevation
    }

    half = behind.find_where(spot => spot.elevation - toe <= peak.elevation - spot.elevation)
      else panic("the toe is all the way down")
    foot = behind[half]
    has_wall = foot.station != peak.station
      and at_station(behind[half..], foot.station).any(spot => spot.elevation > foot.elevation)
    from = sign * foot.station + (if has_wall { 1 } else { 0 })
    if listed.any(spot => sign * spot.station >= from) { continue }

    to = @spots
        .map(spot => sign * spot.station)
        .filter(station => station >= sign * peak.station)
        .min()
      else panic("the ground is no narrower")
    site = (@inward(is_left, height) + inward.filter(spot => sign * spot.station <= to)).filter(
      spot => sign * spot.station >= from
    )
    found.push_unique(site.sorted_by(spot => -spot.elevation)[0])
  }

  found
}

pub data ModelCrest { is_left: Bool, is_marked: Bool, spot: Spot }

// The crests that the report should list, in its order. `shots` is none if it wasn't resurveyed.
pub fn Slice.crests(self, before: Slice, shots: Shots?, height: Int) -> List<ModelCrest> {
  marked = (shots?.crests else []).sorted_by(spot => spot.station)
  var found = List<ModelCrest>()
  for is_left in [true, false] {
    on_side = marked.filter(spot => @is_on_left(spot) == is_left)
    for spot in on_side { found.push(ModelCrest { is_left, is_marked: true, spot }) }
    if not on_side.is_empty() { continue }
    for spot in @inferred_crests(before, is_left, height) {
      found.push(ModelCrest { is_left, is_marked: false, spot })
    }
  }

  listed = found.map(crest => crest.spot)
  for is_left in [true, false] {
    for mound in @mounds(is_left, height) {
      if mound.slopes.any(spot => listed.has(spot)) { continue }
      found.push(ModelCrest { is_left, is_marked: false, spot: mound.peak })
    }

    on_side = found.filter(crest => crest.is_left == is_left)
    if shots is none or on_side.any(crest => crest.is_marked) { continue }
    for spot in @remains(before, is_left, height, on_side.map(crest => crest.spot)) {
      found.push(ModelCrest { is_left, is_marked: false, spot })
    }
  }

  found.sorted_by(crest => (not crest.is_left, crest.spot.station))
}

fn position(spots: [Spot], spot: Spot) -> Size { spots.find(spot) else panic("it's on the ground") }
