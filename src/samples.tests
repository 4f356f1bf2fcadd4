// Short ways to write the values that tests need.
import ./ground { Ground, Point }
import ./number

// Reads points written as "station:elevation", such as "0:10 5:2.5".
pub fn points(text: Str) -> List<Point> {
  text.words().map(pair => {
    (station, some(elevation)) = pair.cut(':') else panic("a point has a colon")
    Point {
      station: number.read(station) else panic("a station is a number"),
      elevation: number.read(elevation) else panic("an elevation is a number"),
    }
  })
}

pub fn terrain(text: Str, left_bank: number.Number, right_bank: number.Number) -> Ground {
  Ground { points: points(text), left_bank, right_bank }
}
