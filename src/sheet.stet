// Reads the CSV files that go with a deck.
import csv
import ./layout { station_width }
import ./number { Coordinate, Exact7, Number }
import ./refusal { refuse, refuse_line }

pub type Row { pub readonly line: Size, cells: Map<Text, Text> }

// A column that isn't listed is refused, since a misspelled `mark` would quietly lose every crest.
pub fn rows(text: Str, required: [Text], optional: [Text] = []) -> List<Row> {
  check_quotes_close(text)
  read_rows(text, required, optional) catch csv.ParseError(e) { refuse("{e}") }
}

// CSV lets a quoted cell run on over several lines, so two ditto marks would hide the rows between
// them. An editor shows a lone CR as a line break too. Other faults are left for `read_rows`.
fn check_quotes_close(text: Str) {
  for at, line in text.lines() {
    if line.split('\r').any(part => leaves_quote_open(part)) {
      refuse_line(at + 1, "a quote isn't closed on the line where it opens")
    }
  }
}

fn leaves_quote_open(line: Str) -> Bool {
  if not line.has('"') { return false }
  _ = csv.rows(line, ',') catch e { return e.kind is :unclosed_quote }
  false
}

fn read_rows(text: Str, required: [Text], optional: [Text]) -> List<Row> {
  var reader = csv.named_reader(text, ',')
  reader.rename_columns(name => name.trim().lower_ascii())
  if required.first_where(name => not reader.names.has(name)) is some(missing) {
    refuse("the first line has no column called {missing}")
  }

  known = required + optional
  if reader.names.first_where(name => not known.has(name)) is some(unknown) {
    refuse("the column \"{unknown}\" isn't one of {known.join(", ")}")
  }

  var found = List<Row>()
  while reader.next() {
    if reader.row.all(cell => cell.is_blank()) { continue }
    var cells = Map<Text, Text>()
    for at, name in reader.names { cells[name] = reader.row[at].trim() }
    found.push(Row { line: reader.line, cells })
  }

  if found.is_empty() { refuse("there are no rows after the first line") }
  found
}

// An optional column that the file doesn't have is blank.
pub fn Row.text(self, column: Str) -> Str { @cells.get(column) else "" }

pub fn Row.exact(self, column: Str) -> Number {
  number.read(@text(column)) else @reject_number(column)
}

// These two read a measurement for a card, however many digits the instrument gave.
pub fn Row.rounded(self, column: Str) -> Number {
  number.read_to_fit(@text(column), station_width) else @reject_number(column)
}

pub fn Row.rounded_down(self, column: Str, shift: Exact7) -> Number {
  number.read_down_to_hundredths(@text(column), shift) else @reject_number(column)
}

pub fn Row.coordinate(self, column: Str) -> Coordinate {
  number.read_coordinate(@text(column)) else refuse_line(
    @line,
    "the {column} \"{@text(column)}\" isn't a number of up to eight whole digits",
  )
}

fn Row.reject_number(self, column: Str) -> never {
  refuse_line(@line, "the {column} \"{@text(column)}\" isn't a number that a card could hold")
}
