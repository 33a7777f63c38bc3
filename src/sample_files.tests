// Helpers for tests that make input files from rows, and read them as the program does.
import random
import ./claims { Register }
import ./deals { Deals }
import ./earnings { Earnings }
import ./input
import ./model { Row }
import ./rows { SongAmount }
import ./spellings { Spellings }

pub table FileKind | header: Str {
  register         | "song,publisher,share,rights,territories,from,to"
  sales            | "date,seller,buyer,song,rights,territories"
  earnings         | "song,right,country,date,amount"
  paid             | "song,publisher,amount"
  names            | "spelling,publisher"
}

pub fn file_text(kind: FileKind, rows: [Text]) -> Text { "{kind.header}\n" + rows.join("\n") }

// Turns rows of cells, which is how the model has them, into lines of CSV.
pub fn lines_of(rows: [Row]) -> List<Text> {
  rows.map(row => row.map(cell => if cell.has('\n') { "\"{cell}\"" } else { cell }).join(","))
}

pub fn register_in(rows: [Text], names: Spellings = Spellings()) -> Register {
  input.read_register(file_text(:register, rows), names)
}

pub fn sales_in(rows: [Text], names: Spellings = Spellings()) -> Deals {
  input.read_sales(file_text(:sales, rows), names)
}

pub fn earnings_in(rows: [Text]) -> Earnings {
  var earnings = Earnings {}
  input.add_earnings(edit earnings, file_text(:earnings, rows))
  earnings
}

pub fn paid_in(
  rows: [Text],
  earnings: Earnings,
  names: Spellings = Spellings(),
) -> List<SongAmount> {
  input.read_paid(file_text(:paid, rows), earnings, names)
}

pub fn spellings_in(rows: [Text]) -> Spellings { input.read_spellings(file_text(:names, rows)) }

pub fn pick(edit rng: random.Rng, choices: [Text]) -> Text { choices[rng.below(choices.size)] }
