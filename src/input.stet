// Reads the CSV files. One mistake refuses a whole file, since leaving out a row could release
// money that it would have held.
import time { Date }
import ./claims { Claim, Name, Percent, Register, Share }
import ./deals { Deals, SaleRows }
import ./earnings { Earning, Earnings }
import ./ledger_rules { cents_on }
import ./money { Money }
import ./records { Mistake, Record, each_record }
import ./regions { Period, Region, Spot, first_day, last_day, lies_in }
import ./rights { Right, Rights }
import ./rows { PayableRow, SongAmount }
import ./sales { Sale }
import ./spellings { Spellings }
import ./territories { Country, Territories }

pub fn read_spellings(text: Str) -> Spellings {
  var names = Spellings()
  each_record(text, "spelling publisher", record => {
    (spelling, publisher) = (record.name("spelling"), record.name("publisher"))
    names.add(spelling, publisher) catch clash { fail record.mistake(clash.message) }
  })

  names
}

data ClaimRow {
  song: Name,
  publisher: Name,
  share: Share,
  rights: Rights,
  territories: Territories,
  from: Date?,
  to: Date?,
}

fn ClaimRow.of(record: Record, names: Spellings) -> ClaimRow {
  ClaimRow {
    song: record.name("song"),
    publisher: names.publisher_of(record.name("publisher")),
    share: record.number<Percent>("share"),
    rights: record.value<Rights>("rights"),
    territories: record.value<Territories>("territories"),
    from: if record.is_blank("from") { none } else { record.date("from") },
    to: if record.is_blank("to") { none } else { record.date("to") },
  }
}

// Returns none if the claim ends before it begins.
fn ClaimRow.region(self) -> Region? {
  // A claim covers the rights and countries in its row, from its first date to its last.
  claim if result is some(region) {
    every right: Right {
      every country: Country {
        every date: Date {
          lies_in(Spot { right, country, day: date.day_number() }, region)
            == (@rights.has(right)
              and @territories.has(country)
              and (@from else date) <= date <= (@to else date))
        }
      }
    }
  }

  claim (result is none) == (@from is some(from) and @to is some(to) and to < from)

  (first, last) = (@from?.day_number() else first_day, @to?.day_number() else last_day)
  if first > last { return none }
  Region { period: Period { first, last }, rights: @rights, territories: @territories }
}

pub fn read_register(text: Str, names: Spellings = Spellings()) -> Register {
  var register = Register(), total: Percent = 0
  each_record(text, "song publisher share rights territories from to", record => {
    row = ClaimRow.of(record, names)
    region = row.region() else fail record.mistake("the claim ends before it begins")

    // If all the shares add up without overflow, then so does any selection of them.
    total =
      total.checked_add(row.share) else fail record.mistake("the shares are too large to add up")
    register.get_or_insert(row.song, [])
      .push(Claim { publisher: row.publisher, share: row.share, region })
  })

  register
}

fn read_sale(record: Record, names: Spellings) -> Sale {
  seller = names.publisher_of(record.name("seller"))
  buyer = names.publisher_of(record.name("buyer"))
  if seller == buyer { fail record.mistake("the seller is also the buyer") }
  Sale {
    day: record.date("date").day_number(),
    seller,
    buyer,
    song: if record.is_blank("song") { none } else { record.name("song") },
    rights: record.value<Rights>("rights"),
    territories: record.value<Territories>("territories"),
  }
}

pub fn read_sales(text: Str, names: Spellings = Spellings()) -> Deals {
  var accepted = SaleRows()
  each_record(text, "date seller buyer song rights territories", record => {
    sale = read_sale(record, names)
    accepted.add(sale) catch clash { fail record.mistake(clash.message) }
  })

  Deals.of(accepted)
}

// Adds a file's lines to those of the files before it.
pub fn add_earnings(edit earnings: Earnings, text: Str) {
  each_record(text, "song right country date amount", record => {
    spot = Spot {
      right: record.value<Right>("right"),
      country: record.value<Country>("country"),
      day: record.date("date").day_number(),
    }

    amount = record.number<Money>("amount")
    earnings.total = earnings.total.checked_add(amount)
      else fail record.mistake("the amounts are too large to add up")
    earnings.by_song.get_or_insert(record.name("song"), []).push(Earning { spot, amount })
  })
}

// The cents that each song has paid each publisher. They're wide so that no order of payments and
// refunds can overflow.
type PaidSums = Map<(Text, Text), i128>

// Returns one amount for each song and publisher whose rows don't add up to 0. What was paid under
// a spelling is its publisher's, or it would all be due again.
pub fn read_paid(
  text: Str,
  earnings: Earnings,
  names: Spellings = Spellings(),
) -> List<SongAmount> {
  var sums = PaidSums()
  each_record(text, "song publisher amount", record => {
    pair = (record.marked_name("song"), names.publisher_of(record.marked_name("publisher")))
    sums.get_or_insert(pair, 0) += record.signed_number<Money>("amount").units
  })

  checked_amounts(sums, earnings)
}

fn checked_amounts(sums: PaidSums, earnings: Earnings) -> List<SongAmount> {
  // The file is refused just if a sum is below 0, or above all that its song earned.
  claim succeeds == every pair, cents in sums { 0 <= cents <= earnings.cents_of(pair.0) }

  claim if succeeds {
    every pair: (Text, Text) { cents_on(result, pair.0, pair.1) == (sums.get(pair) else 0) }
  }

  var amounts = List<SongAmount>(), earned_by_song = Map<Text, Money>()
  for (song, publisher), cents in sums {
    invariant every title, total in earned_by_song { total.units == earnings.cents_of(title) }

    earned = earned_by_song.get_or_insert_by(song, () => earnings.of_song(song))
    if cents < 0 {
      fail Mistake { message: "{publisher} has refunded more than it was paid for {song}" }
    }

    if cents > earned.units {
      fail Mistake {
        message: "{publisher} has been paid more for {song} than the {earned} that it earned. "
          + "Is an earnings file missing?",
      }
    }

    if cents > 0 {
      amounts.push((song, PayableRow { publisher, amount: Money.units(Int(cents)) }))
    }
  }

  amounts
}
