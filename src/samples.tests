// Short ways to write the values that tests need.
import ./ground { Ground, Point }
import ./number

// Reads points written as "station:elevation", such as "0:10 5:2.5".
pub fn points(text: Str) -> List<Point> {
  text.words().map(pair => {
    (station, some(elevation)) = pair.cut(':') else panic("a point has a colon")
    Point {
      station: number.read(station) else panic("a station is a number"),
      elevation: number.read(elevation) else panic("an elevation is a number"),
    }
  })
}

pub fn terrain(text: Str, left_bank: number.Number, right_bank: number.Number) -> Ground {
  Ground { points: points(text), left_bank, right_bank }
}

// A survey file for one section. Each stretch is written as `points` takes it, and a shot may have
// marks after it, as in "0:9 5:12:crest:left_bank".
pub fn survey_file(stretches: [Text], section: Int = 1) -> Text {
  var text = "section,station,elevation,mark,stretch"
  for name, stretch in stretches {
    for shot in stretch.words() {
      cells = shot.split(':').list()
      text.add("\n{section},{cells[0]},{cells[1]},{cells[2..].join(" ")},{name}")
    }
  }

  text
}

// Lays out a deck from lines such as "X1 1 3 _ 20", where each word is a field and _ is a blank
// one.
pub fn cards(text: Str) -> Text {
  var deck = ""
  for line in text.lines() {
    for index, word in line.words().list() {
      width = match index {
        0 => 2
        1 => 6
        else => 8
      }

      deck.add((if word == "_" { "" } else { word }).pad_start(width))
    }

    deck.add("\n")
  }

  deck
}
