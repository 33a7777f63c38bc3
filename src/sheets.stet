// A result file that's being written, and for proofs, the rows that are in it.
import csv

// Each row is kept under a key, which is its song, or in payments.csv its publisher.
pub trait Row { cells(self, key: Str) -> List<Text> }

// Only `add_row` writes to a sheet, so a claim about its rows is one about the file.
pub type Sheet<R: Row + Copy + Owned> {
  writer: csv.Writer,
  pub readonly size: Size = 0,
  rows: ProofOnly<List<(Text, R)>> = proof_only([]),
}

pub spec fn Sheet.all_rows(self) -> [(Text, R)] { @rows }

pub spec fn Sheet.rows_of(self, key: Str) -> [R] {
  @rows.filter(keyed => keyed.0 == key).map(keyed => keyed.1)
}

// Names come from other companies' files, so they mustn't run as formulas in a spreadsheet.
fn new_writer() -> csv.Writer { csv.Writer.for_people(',', line_ending: :lf) }

pub fn Sheet.new(columns: Str) -> Sheet<R> {
  claim every key: Text { result.rows_of(key).is_empty() }
  claim result.all_rows().is_empty()

  var writer = new_writer()
  writer.write_row(columns.words().map(column => Text(column)))
  Sheet { writer }
}

pub fn Sheet.of(columns: Str, rows: [(Text, R)]) -> Sheet<R> {
  claim result.all_rows() == rows

  var sheet = Sheet<R>.new(columns)
  for (key, row) in rows { sheet.add_row(key, row) }
  sheet
}

// True if this is `before` with these rows added under one key.
pub spec fn Sheet.has_gained(self, before: Sheet<R>, key: Str, rows: [R]) -> Bool {
  every other: Text {
    @rows_of(other) == before.rows_of(other) + if other == key { rows } else { [] }
  }
}

pub fn Sheet.add(edit self, key: Str, rows: [R]) {
  claim @has_gained(old self, key, rows)
  claim @all_rows() == (old self).all_rows() + rows.map(row => (Text(key), row))

  for at, row in rows {
    invariant @has_gained(old self, key, rows[..at])

    @add_row(key, row)
  }
}

fn Sheet.add_row(edit self, key: Str, row: R) {
  claim @rows == old @rows + [(key, row)]

  // The text gains one line, which reads back as the row's cells.
  claim if row.cells(key) returns cells and cells.size > 0 {
    csv.appends_row(@writer.pending_text(), (old self).writer.pending_text(), cells, @writer)
  }

  @size += 1
  @writer.write_row(row.cells(key))
  @rows = proof_only(@rows + [(key, row)])
}

pub fn Sheet.into_text(take self) -> Text { @writer.take_text() }

// Takes off the ' marks that a sheet puts in a name. unescape_formula alone would also turn '80s
// into 80s, which a sheet writes with no mark.
pub fn without_marks(cell: Str) -> Text {
  name = csv.unescape_formula(cell)
  if name == cell or with_marks(name) == cell { name } else { cell }
}

fn with_marks(name: Str) -> Text {
  var writer = new_writer()
  writer.write_row(["song", name])
  written = csv.rows(writer.take_text(), ',') catch _ { panic("a written row can be read") }
  written[0][1]
}
