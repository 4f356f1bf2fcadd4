// One line of a deck. Columns 1 and 2 name the kind of card, field 1 takes the next six columns,
// and fields 2 to 10 take eight each. Neighboring fields may touch, so only columns tell them
// apart.
import ./number { Number }
import ./refusal { refuse }

pub type Field = Int where 1 <= it <= 10

// The text is bytes, since an old deck's titles needn't be UTF-8.
pub data Card { text: List<u8>, ending: Text }

// Splits a file into cards. `join` gives the same bytes back.
pub fn split(contents: [u8]) -> List<Card> {
  var cards = List<Card>(), start = 0
  while start < contents.size {
    (line, rest) = contents[start..].cut('\n')
    text = line.strip_suffix("\r") else line
    ending =
      (if text.size < line.size { "\r" } else { "" }) + (if rest is none { "" } else { "\n" })
    cards.push(Card { text, ending })
    start += line.size + 1
  }

  cards
}

pub fn join(cards: [Card]) -> List<u8> {
  var contents = List<u8>()
  for card in cards {
    contents.extend(card.text)
    contents.extend(card.ending)
  }

  contents
}

fn width(field: Field) -> Size {
  if field == 1 { 6 } else { 8 }
}

fn end_column(field: Field) -> Size { 8 * field }

pub fn fits(field: Field, value: Number) -> Bool { number.fit(value, width(field)) is not none }

// The first two columns, in capitals.
pub fn Card.kind(self) -> Text { @text.first_items(2).upper_ascii().utf8_lossy() }

fn Card.field_text(self, field: Field) -> Text {
  start = min(end_column(field) - width(field), @text.size)
  @text[start..].first_items(width(field)).trim_chars(" ").utf8_lossy()
}

pub fn Card.is_blank(self, field: Field) -> Bool { @field_text(field).is_empty() }

// Returns none if the field isn't a number. A blank field is 0, as it is to the model.
pub fn Card.number(self, field: Field) -> Number? {
  if @is_blank(field) { 0 } else { number.read(@field_text(field)) }
}

// Writes one field, and leaves every other column as it is. It refuses to round.
pub fn Card.set(edit self, field: Field, value: Number) {
  digits = number.fit(value, width(field))
    else refuse("{number.show(value)} doesn't fit a field of {width(field)} columns")
  end = end_column(field)
  @text.grow_to(end, ' ')
  @text = concat([@text[..end - width(field)], digits, @text[end..]])
}

test "cards join into the bytes that they were split from" (contents: List<u8>) {
  expect join(split(contents)) == contents
}

test "fields are told apart by their columns" {
  [card, _] = split("gr112.5012345.67            1 2\r\nEJ") else panic("it has two lines")
  expect card.kind() == "GR" and card.ending == "\r\n"
  expect card.number(1) == 112.5 and card.number(2) == 12345.67
  expect card.number(3) == 0 and card.number(4) is none and card.number(10) == 0
}

test "setting a field leaves the others alone" {
  var card = Card { text: copy "X1 1.000       4   10.00".bytes, ending: "\n" }
  card.set(2, 12)
  card.set(5, -0.5)
  expect card.text == "X1 1.000      12   10.00            -0.5".bytes
  expect card.set(1, 1000.25) fails refusal.Refusal { .. }
}
