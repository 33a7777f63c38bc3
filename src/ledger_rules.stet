// What the rows of payments.csv, adjustments.csv and paid.csv have to say, in terms of
// payable.csv's rows and the paid file's sums.
import ./rows { AdjustmentRow, Balance, SongAmount }

pub spec fn cents_where(amounts: [SongAmount], is_counted: fn(Str, Str) -> Bool) -> Int {
  amounts.sum(((song, row)) => if is_counted(song, row.publisher) { row.amount.units } else { 0 })
}

pub spec fn cents_to(amounts: [SongAmount], publisher: Str) -> Int {
  cents_where(amounts, (_, name) => name == publisher)
}

pub spec fn cents_on(amounts: [SongAmount], song: Str, publisher: Str) -> Int {
  cents_where(amounts, (title, name) => title == song and name == publisher)
}

pub spec fn due_to(payments: [(Text, Balance)], publisher: Str) -> Int {
  payments.sum(((name, balance)) => if name == publisher { balance.shortfall().units } else { 0 })
}

pub spec fn overpaid_to(payments: [(Text, Balance)], publisher: Str) -> Int {
  payments.sum(((name, balance)) => if name == publisher { balance.excess().units } else { 0 })
}

// Each publisher with anything payable or paid has one row, with its totals over all songs.
pub spec fn are_payments(
  payments: [(Text, Balance)],
  payable: [SongAmount],
  paid: [SongAmount],
) -> Bool {
  every publisher: Text {
    payments.count(((name, _)) => name == publisher)
      == Int(cents_to(payable, publisher) > 0 or cents_to(paid, publisher) > 0)
  }
    and every line in payments {
      line.1.payable.units == cents_to(payable, line.0)
        and line.1.paid.units == cents_to(paid, line.0)
    }
}

// Each song and publisher whose payable and paid differ has one row, with those two amounts.
pub spec fn are_adjustments(
  adjustments: [(Text, AdjustmentRow)],
  payable: [SongAmount],
  paid: [SongAmount],
) -> Bool {
  every song: Text {
    every publisher: Text {
      adjustments.count(((title, row)) => title == song and row.publisher == publisher)
        == Int(cents_on(payable, song, publisher) != cents_on(paid, song, publisher))
    }
  }
    and every line in adjustments {
      line.1.balance.payable.units == cents_on(payable, line.0, line.1.publisher)
        and line.1.balance.paid.units == cents_on(paid, line.0, line.1.publisher)
    }
}

// An overpaid publisher keeps its sums, and every other has what's payable to it.
pub spec fn is_next_paid(next: [SongAmount], payable: [SongAmount], paid: [SongAmount]) -> Bool {
  every publisher: Text {
    source = if cents_to(paid, publisher) > cents_to(payable, publisher) { paid } else { payable }
    every song: Text {
      cents_on(next, song, publisher) == cents_on(source, song, publisher)
    }
  }
}
