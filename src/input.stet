// Reads the CSV files. One mistake refuses a whole file, since leaving out a row could release
// money that it would have held.
import csv
import time { Date, DayNumber }
import ./claims { Claim, Percent }
import ./money { Money }
import ./regions { Period, Region, Spot, first_day, last_day, lies_in }
import ./rights { Right, Rights }
import ./sales { Sale }
import ./settlement { Earning }
import ./territories { Country, Territories }

pub data Mistake { message: Text }

// This is worded like the csv module's own errors.
fn mistake(line: Int, message: Str) -> Mistake { Mistake { message: "{message}, on line {line}" } }

type Name = Text where not it.is_empty(), "can't be blank"
type RecordedShare = Percent where it >= 0, "can't be negative"
type EarnedAmount = Money where it >= 0, "can't be negative"

data ClaimRow {
  song: Name,
  publisher: Name,
  share: RecordedShare,
  rights: Rights,
  territories: Territories,
  from: Date?,
  to: Date?,
}

ClaimRow is csv.Csv

// Returns none if the claim ends before it begins.
fn ClaimRow.region(self) -> Region? {
  // A claim covers the rights and countries in its row, from its first date to its last.
  claim if result is some(region) {
    every right: Right {
      every country: Country {
        every date: Date {
          lies_in(Spot { right, country, day: date.day_number() }, region)
            == (@rights.has(right)
              and @territories.has(country)
              and (@from else date) <= date <= (@to else date))
        }
      }
    }
  }

  claim (result is none) == (@from is some(from) and @to is some(to) and to < from)

  (first, last) = (@from?.day_number() else first_day, @to?.day_number() else last_day)
  if first > last { return none }
  Region { period: Period { first, last }, rights: @rights, territories: @territories }
}

// Each song's claims.
pub type Register = Map<Text, List<Claim>>

pub fn read_register(text: Str) -> Register {
  var register = Register(), total: Percent = 0
  each_row<ClaimRow>(text, (line, row) => {
    region = row.region() else fail mistake(line, "the claim ends before it begins")

    // If all the shares add up without overflow, then so does any selection of them.
    total =
      total.checked_add(row.share) else fail mistake(line, "the shares are too large to add up")
    register.get_or_insert(row.song, [])
      .push(Claim { publisher: row.publisher, share: row.share, region })
  })

  register
}

data SaleRow {
  date: Date,
  seller: Name,
  buyer: Name,
  song: Text?,
  rights: Rights,
  territories: Territories,
}

SaleRow is csv.Csv

pub fn read_sales(text: Str) -> List<Sale> {
  var listed = List<Sale>(), same_day = Map<(DayNumber, Text, Text?), List<Sale>>()
  each_row<SaleRow>(text, (line, row) => {
    SaleRow { date, seller, buyer, song, rights, territories } = row
    if seller == buyer { fail mistake(line, "the seller is also the buyer") }
    sale = Sale { day: date.day_number(), seller, buyer, song, rights, territories }

    // A song may be sold just before the rest of a catalog. Otherwise, two buyers of one thing on
    // one day are a mistake, and the order of the rows shouldn't decide who is paid.
    for subject in [song, none] {
      earlier = same_day.get((sale.day, seller, subject)) else continue
      if earlier.any(other => other.buyer != buyer and other.region().overlaps(sale.region())) {
        fail mistake(line, "the seller has already sold this to another buyer on the same day")
      }
    }

    same_day.get_or_insert((sale.day, seller, song), []).push(sale)
    listed.push(sale)
  })

  listed
}

// A sale with a misspelled seller or song moves nothing, and so would leave the seller being paid.
// It's only a warning, since the same list of sales may serve registers of other songs.
pub fn sale_warnings(listed: [Sale], first: Register, second: Register) -> Set<Text> {
  var publishers = Set.of(listed.map(sale => sale.buyer))
  for _, entries in first {
    for entry in entries { publishers.add(entry.publisher) }
  }

  for _, entries in second {
    for entry in entries { publishers.add(entry.publisher) }
  }

  var warnings = Set<Text>()
  for sale in listed {
    if not publishers.has(sale.seller) {
      warnings.add("neither register has the seller {sale.seller}")
    }

    if sale.song is some(title) and not first.has(title) and not second.has(title) {
      warnings.add("neither register has the sold song {title}")
    }
  }

  warnings
}

data EarningRow { song: Name, right: Right, country: Country, date: Date, amount: EarnedAmount }

EarningRow is csv.Csv

pub data Earnings { by_song: Map<Text, List<Earning>> = Map(), total: Money = 0 }

pub fn read_earnings(text: Str) -> Earnings {
  var earnings = Earnings {}
  each_row<EarningRow>(text, (line, row) => {
    earnings.total = earnings.total.checked_add(row.amount)
      else fail mistake(line, "the amounts are too large to add up")
    spot = Spot { right: row.right, country: row.country, day: row.date.day_number() }
    earnings.by_song.get_or_insert(row.song, []).push(Earning { spot, amount: row.amount })
  })

  earnings
}

// Passes each row to `use`, with its line number.
fn each_row<Row: csv.Csv + Owned>(text: Str, use: fn(Int, Row) fails Mistake) {
  {
    var reader = csv.named_reader(text, ',')
    reader.rename_columns(name => name.trim().lower_ascii())
    for column in csv.column_names<Row>() {
      if not reader.names.has(column) { fail mistake(1, "there's no column named {column}") }
    }

    while reader.next() {
      // A spreadsheet saves an empty row as a line of commas.
      if reader.row.all(cell => cell.is_blank()) { continue }
      use(reader.line, reader.decode<Row>(csv.RecordOptions { trim_cells: true }))
    }
  } catch e {
    fail match e {
      Mistake(found) => found
      csv.ParseError(found) => Mistake { message: "{found}" }
      csv.RecordError(found) => Mistake { message: "{found}" }
    }
  }
}
