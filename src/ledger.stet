// Sets what's payable to date against what's been paid.
import ./ledger_rules {
  are_adjustments, are_payments, cents_on, cents_to, cents_where, due_to, is_next_paid, overpaid_to,
}
import ./money { Cents, cents_text }
import ./rows { AdjustmentRow, Balance, SongAmount }

// The rows of payments.csv, adjustments.csv and paid.csv.
pub data Ledger {
  payments: List<(Text, Balance)>,
  adjustments: List<(Text, AdjustmentRow)>,
  next_paid: List<SongAmount>,
}

pub fn Ledger.of(payable: [SongAmount], paid: [SongAmount]) -> Ledger {
  claim are_payments(result.payments, payable, paid)
  claim are_adjustments(result.adjustments, payable, paid)
  claim is_next_paid(result.next_paid, payable, paid)

  // Rule 10: paid plus due less overpaid is payable, and nothing is due once that much is paid.
  claim every publisher: Text {
    (due, overpaid) = (due_to(result.payments, publisher), overpaid_to(result.payments, publisher))
    cents_to(paid, publisher) + due - overpaid == cents_to(payable, publisher)
      and (due == 0 or cents_to(paid, publisher) < cents_to(payable, publisher))
      and (due == 0 or overpaid == 0)
  }

  // The next run knows of just the money that has been sent: none is forgotten, and none made up.
  claim every publisher: Text {
    cents_to(result.next_paid, publisher)
      == cents_to(paid, publisher) + due_to(result.payments, publisher)
  }

  by_publisher = balances(payable, paid, (_, publisher) => Text(publisher))
  by_pair = balances(payable, paid, (song, publisher) => (Text(song), Text(publisher)))
  Ledger {
    next_paid: next_paid_rows(payable, paid, by_publisher),
    payments: payment_rows(by_publisher),
    adjustments: adjustment_rows(by_pair),
  }
}

// Rule 9: no cent is paid twice.
pub proof fn rerun_has_nothing_due(payable: [SongAmount], paid: [SongAmount], publisher: Text) {
  claim if Ledger.of(payable, paid) returns first
      and Ledger.of(payable, first.next_paid) returns again {
    due_to(again.payments, publisher) == 0
      and overpaid_to(again.payments, publisher) == overpaid_to(first.payments, publisher)
  }
}

spec fn balance_of<K: Key>(found: Map<K, Balance>, key: K) -> Balance {
  found.get(key) else Balance {}
}

// Adds up the amounts under a key that's made from their song and publisher.
fn balances<K: Key + Copy + Owned>(
  payable: [SongAmount],
  paid: [SongAmount],
  key: fn(Str, Str) -> K,
) -> Map<K, Balance> {
  claim every wanted: K {
    balance_of(result, wanted).payable.units
      == cents_where(payable, (song, publisher) => key(song, publisher) == wanted)
  }

  claim every wanted: K {
    balance_of(result, wanted).paid.units
      == cents_where(paid, (song, publisher) => key(song, publisher) == wanted)
  }

  var found = Map<K, Balance>()
  for (song, row) in payable {
    found.get_or_insert(key(song, row.publisher), Balance {}).payable += row.amount
  }

  for (song, row) in paid {
    found.get_or_insert(key(song, row.publisher), Balance {}).paid += row.amount
  }

  found
}

fn payment_rows(by_publisher: Map<Text, Balance>) -> List<(Text, Balance)> {
  claim every publisher: Text {
    balance = balance_of(by_publisher, publisher)
    result.count(((name, _)) => name == publisher) == Int(balance.payable > 0 or balance.paid > 0)
      and due_to(result, publisher) == balance.shortfall().units
      and overpaid_to(result, publisher) == balance.excess().units
  }

  claim every line in result { line.1 == balance_of(by_publisher, line.0) }

  var listed = List<(Text, Balance)>()
  for publisher, balance in by_publisher {
    if balance.payable > 0 or balance.paid > 0 { listed.push((publisher, balance)) }
  }

  listed.sort_by(((publisher, _)) => publisher[..])
  listed
}

fn adjustment_rows(by_pair: Map<(Text, Text), Balance>) -> List<(Text, AdjustmentRow)> {
  claim every song: Text {
    every publisher: Text {
      balance = balance_of(by_pair, (song, publisher))
      result.count(((title, row)) => title == song and row.publisher == publisher)
        == Int(balance.payable != balance.paid)
    }
  }

  claim every line in result {
    line.1.balance == balance_of(by_pair, (line.0, line.1.publisher))
  }

  var listed = List<(Text, AdjustmentRow)>()
  for (song, publisher), balance in by_pair {
    invariant every pair: (Text, Text) {
      found = balance_of(by_pair, pair)
      listed.count(((title, row)) => title == pair.0 and row.publisher == pair.1)
        == Int(not _rest.has(pair) and found.payable != found.paid)
    }

    invariant every line in listed {
      line.1.balance == balance_of(by_pair, (line.0, line.1.publisher))
    }

    if balance.payable != balance.paid { listed.push((song, AdjustmentRow { publisher, balance })) }
  }

  listed.sort_by(((song, row)) => (song[..], row.publisher[..]))
  listed
}

// An overpaid publisher is sent nothing, so its amounts stay. The others are brought up to date.
fn next_paid_rows(
  payable: [SongAmount],
  paid: [SongAmount],
  by_publisher: Map<Text, Balance>,
) -> List<SongAmount> {
  claim every publisher: Text {
    source = if balance_of(by_publisher, publisher).is_overpaid() { paid } else { payable }
    cents_to(result, publisher) == cents_to(source, publisher) and every song: Text {
      cents_on(result, song, publisher) == cents_on(source, song, publisher)
    }
  }

  var listed = amounts_of(paid, by_publisher, is_overpaid: true)
  listed.append(amounts_of(payable, by_publisher, is_overpaid: false))
  listed.sort_by(((song, row)) => (song[..], row.publisher[..]))
  listed
}

// The amounts of the publishers that are overpaid, or of those that aren't.
fn amounts_of(
  amounts: [SongAmount],
  by_publisher: Map<Text, Balance>,
  is_overpaid: Bool,
) -> List<SongAmount> {
  claim every publisher: Text {
    is_kept = balance_of(by_publisher, publisher).is_overpaid() == is_overpaid
    cents_to(result, publisher) == (if is_kept { cents_to(amounts, publisher) } else { 0 })
      and every song: Text {
        cents_on(result, song, publisher)
          == if is_kept { cents_on(amounts, song, publisher) } else { 0 }
      }
  }

  amounts.filter(((_, row)) => by_publisher[row.publisher].is_overpaid() == is_overpaid)
}

// Each publisher may have been paid all of the earnings, so these may not fit in a Money.
pub data Totals { payable: Cents = 0, paid: Cents = 0, due: Cents = 0, overpaid: Cents = 0 }

pub fn Totals.of(payments: [(Text, Balance)]) -> Totals {
  claim result.payable == payments.sum(((_, balance)) => balance.payable.units)
  claim result.paid == payments.sum(((_, balance)) => balance.paid.units)
  claim result.due == payments.sum(((_, balance)) => balance.shortfall().units)
  claim result.payable == result.paid + result.due - result.overpaid

  var totals = Totals {}
  for (_, balance) in payments {
    totals.payable += balance.payable.units
    totals.paid += balance.paid.units
    totals.due += balance.shortfall().units
    totals.overpaid += balance.excess().units
  }

  totals
}

pub fn Totals.text(self) -> Text {
  "payable {cents_text(@payable)} = paid {cents_text(@paid)}"
    + " + due {cents_text(@due)} - overpaid {cents_text(@overpaid)}"
}
