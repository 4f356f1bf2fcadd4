// What stays of an old vertical wall when a stretch ends at it.
import ./ground { Point, Points }
import ./number { Number }
import ./survey { end_of, start_of }

// One end of a stretch.
type End = left | right

// What the shots at a wall are taken for. One that's only repeated counts once.
type Reading = one_low_shot | several_low_shots | new_top | new_wall

table reading(has_top: Bool, are_several: Bool) -> Reading {
  false | false => :one_low_shot
  false | true  => :several_low_shots
  true  | false => :new_top
  true  | true  => :new_wall
}

// The stretch, with what stays of the wall at either end of it. `points` is the old ground.
pub fn with_end_walls(points: [Point], stretch: Points, crests: [Point]) -> List<Point> {
  claim every point in stretch { result.has(point) }
  claim every point in result {
    stretch.has(point)
      or (points.has(point)
        and points.count(other => other.station == point.station) > 1
        and (point.station == start_of(stretch) or point.station == end_of(stretch)))
  }

  claim every crest in crests {
    every point in result {
      if stretch.has(crest)
          and point.station == crest.station
          and point.elevation > crest.elevation {
        stretch.has(point)
      }
    }
  }

  (start, end) = (stretch[0].station, stretch[stretch.size - 1].station)
  leading = rest_of_wall(points, stretch, :left, crests)
  trailing = rest_of_wall(points, stretch, :right, crests)
  is_backward = start == end and faces_away(wall_at(points, start), stretch)
  joined(leading, if is_backward { stretch.reversed() } else { copy stretch }, trailing)
}

// The points of the old wall that stay beyond this end of the stretch.
fn rest_of_wall(points: [Point], stretch: Points, end: End, crests: [Point]) -> List<Point> {
  claim every point in result {
    points.has(point)
      and point.station == (if end == :left { start_of(stretch) } else { end_of(stretch) })
      and points.count(other => other.station == point.station) > 1
      and every crest in crests {
        if stretch.has(crest) and crest.station == point.station {
          point.elevation <= crest.elevation
        }
      }
  }

  station = stretch[if end == :left { 0 } else { stretch.size - 1 }].station
  wall = wall_at(points, station)
  if wall.is_empty() { return [] }

  shots = stretch.filter(point => point.station == station)
  highest = shots.max_by(point => point.elevation) else panic("the stretch ends there")
  top = wall.find_max_by(point => point.elevation) else panic("a wall has points")
  nearest = find_nearest(wall, highest)
  has_top = nearest == top or shots.any(shot => crests.has(shot))

  // The shots take the place of one point: the first that the stretch comes to, or if it's all at
  // the wall, the one that it's taken to have measured.
  first_met = if end == :left { wall.size - 1 } else { 0 }
  measured = if has_top { top } else { nearest }
  replaced = if shots.size < stretch.size { first_met } else { measured }
  beyond = if end == :left { wall[..replaced] } else { wall[replaced + 1..] }

  match reading(has_top, are_several: shots.any(shot => shot != highest)) {
    // This takes the top off too, if the stretch comes from the top's side.
    :one_low_shot => beyond
    :several_low_shots => if wall[replaced].elevation == wall[top].elevation {
      wall
    } else {
      beyond
    }
    :new_top => beyond.filter(point => point.elevation <= highest.elevation)
    :new_wall => []
  }
}

// The position of the wall's point that's nearest to the shot. A tie goes to the higher point, and
// then to the first.
fn find_nearest(wall: [Point], shot: Point) -> Size {
  wall.find_min_by(point => ((point.elevation - shot.elevation).abs(), -point.elevation))
    else panic("a wall has points")
}

// An old point that's just the same as the shot beside it isn't written as well.
fn joined(leading: [Point], shots: Points, trailing: [Point]) -> List<Point> {
  claim every point in shots { result.has(point) }
  claim every point in result {
    leading.has(point) or shots.has(point) or trailing.has(point)
  }

  before = if leading.last() == shots.first() { leading[..leading.size - 1] } else { leading[..] }
  after = if trailing.first() == shots.last() { trailing[1..] } else { trailing[..] }
  before + shots + after
}

// The points of the old vertical wall at a station, if there is one. A repeated point counts once.
fn wall_at(points: [Point], station: Number) -> List<Point> {
  claim every point in result { points.has(point) and point.station == station }
  claim result.is_empty() or points.count(point => point.station == station) > 1

  var wall = points.filter(point => point.station == station)
  wall.dedup()
  if wall.size < 2 { [] } else { wall }
}

// Shots that are all at one station don't show which way they were walked, but an old wall does.
fn faces_away(wall: [Point], shots: Points) -> Bool {
  if wall.is_empty() { return false }
  old_rise = wall[wall.size - 1].elevation - wall[0].elevation
  new_rise = shots[shots.size - 1].elevation - shots[0].elevation
  (old_rise > 0 and new_rise < 0) or (old_rise < 0 and new_rise > 0)
}
