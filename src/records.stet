// Reads the rows of a CSV file by the names of their columns. csv.named_reader isn't used, since it
// refuses a repeated heading even on columns that aren't needed.
import csv
import time { Date }
import unicode
import ./claims { Name }
import ./sheets

pub data Mistake { message: Text }

// This is worded like the csv module's own errors.
fn mistake_on(line: Int, message: Str) -> Mistake {
  Mistake { message: "{message}, on line {line}" }
}

// One row. `positions` has just the columns that are needed.
pub type Record { line: Int, cells: [Text], positions: read Map<Text, Size> }

pub fn Record.mistake(self, message: Str) -> Mistake { mistake_on(@line, message) }

fn Record.cell(self, column: Str) -> Str {
  from self

  unicode.trim(@cells[@positions[column]])
}

pub fn Record.is_blank(self, column: Str) -> Bool { @cell(column).is_empty() }

pub fn Record.name(self, column: Str) -> Name {
  Name.of(@cell(column)) else fail @mistake("{column}: can't be blank")
}

// Reads a name that may have been copied from the results.
pub fn Record.marked_name(self, column: Str) -> Name { sheets.without_marks(@name(column)) }

pub fn Record.value<T: FromText>(self, column: Str) -> T {
  T.read(@cell(column)) else fail @mistake("{column}: {T.misfit}")
}

pub fn Record.date(self, column: Str) -> Date {
  Date.read(@cell(column)) else fail @mistake("{column}: must be a date, such as 2026-01-02")
}

// Reads a number that isn't negative.
pub fn Record.number<D: Decimal>(self, column: Str) -> D {
  claim if succeeds { result.units >= 0 }

  number = @signed_number<D>(column)
  if number.units < 0 { fail @mistake("{column}: can't be negative") }
  number
}

pub fn Record.signed_number<D: Decimal>(self, column: Str) -> D {
  cell = @cell(column)
  places = cell.cut('.').1?.size else 0

  // Decimal.read would take 1.500, which may mean 1500, and 1.2E+11, which has lost its last
  // digits.
  is_plain = places <= D.places and not cell.has('e') and not cell.has('E')
  (if is_plain { D.read(cell) } else { none })
    else fail @mistake("{column}: must be a number with at most {D.places} decimal places")
}

// Passes each row after the header to `use`. `columns` names the columns that are needed.
pub fn each_record(text: Str, columns: Str, use: fn(Record) fails Mistake) {
  var reader = csv.reader(text, ',')
  headings = if next_row(edit reader) { copy reader.row } else { List<Text>() }
  positions = find_columns(headings, columns, reader.line)
  while next_row(edit reader) {
    record = Record { line: reader.line, cells: reader.row, positions }
    if record.cells.size != headings.size {
      fail record.mistake("a row has a different number of cells than the header")
    }

    use(record)
  }
}

// Skips empty rows, which a spreadsheet saves as lines of commas.
fn next_row(edit reader: csv.Reader) -> Bool {
  while reader.next() catch e { fail Mistake { message: "{e}" } } {
    if reader.row.any(cell => not unicode.trim(cell).is_empty()) { return true }
  }

  false
}

fn find_columns(headings: [Text], columns: Str, line: Int) -> Map<Text, Size> {
  names = headings.map(heading => unicode.trim(heading).lower_ascii())
  var positions = Map<Text, Size>()
  for column in columns.words() {
    positions[column] =
      names.find(column) else fail mistake_on(line, "there's no column named {column}")
    if names.count(name => name == column) > 1 {
      fail mistake_on(line, "two columns are named {column}")
    }
  }

  positions
}
