// What the rows of payments.csv, adjustments.csv and paid.csv have to say, in terms of
// payable.csv's rows and the paid file's sums.
import ./rows { AdjustmentRow, Balance, Entry }

pub spec fn cents_where(entries: [Entry], is_counted: fn(Str, Str) -> Bool) -> Int {
  entries.sum(((song, row)) => if is_counted(song, row.publisher) { row.amount.units } else { 0 })
}

pub spec fn cents_to(entries: [Entry], publisher: Str) -> Int {
  cents_where(entries, (_, name) => name == publisher)
}

pub spec fn cents_on(entries: [Entry], song: Str, publisher: Str) -> Int {
  cents_where(entries, (title, name) => title == song and name == publisher)
}

pub spec fn due_to(payments: [(Text, Balance)], publisher: Str) -> Int {
  payments.sum(((name, balance)) => if name == publisher { balance.shortfall().units } else { 0 })
}

pub spec fn overpaid_to(payments: [(Text, Balance)], publisher: Str) -> Int {
  payments.sum(((name, balance)) => if name == publisher { balance.excess().units } else { 0 })
}

// Each publisher with anything payable or paid has one row, with its totals over all songs.
pub spec fn are_payments(payments: [(Text, Balance)], payable: [Entry], paid: [Entry]) -> Bool {
  every publisher: Text {
    payments.count(((name, _)) => name == publisher)
      == Int(cents_to(payable, publisher) > 0 or cents_to(paid, publisher) > 0)
  }
    and every entry in payments {
      entry.1.payable.units == cents_to(payable, entry.0)
        and entry.1.paid.units == cents_to(paid, entry.0)
    }
}

// Each song and publisher whose payable and paid differ has one row, with those two amounts.
pub spec fn are_adjustments(
  adjustments: [(Text, AdjustmentRow)],
  payable: [Entry],
  paid: [Entry],
) -> Bool {
  every song: Text {
    every publisher: Text {
      adjustments.count(((title, row)) => title == song and row.publisher == publisher)
        == Int(cents_on(payable, song, publisher) != cents_on(paid, song, publisher))
    }
  }
    and every entry in adjustments {
      entry.1.balance.payable.units == cents_on(payable, entry.0, entry.1.publisher)
        and entry.1.balance.paid.units == cents_on(paid, entry.0, entry.1.publisher)
    }
}

// An overpaid publisher keeps its sums, and every other has what's payable to it.
pub spec fn is_next_paid(next: [Entry], payable: [Entry], paid: [Entry]) -> Bool {
  every publisher: Text {
    source = if cents_to(paid, publisher) > cents_to(payable, publisher) { paid } else { payable }
    every song: Text {
      cents_on(next, song, publisher) == cents_on(source, song, publisher)
    }
  }
}
