// Sets what's payable to date against what's been paid.
import ./money { Cents, cents_text }
import ./rows { AdjustmentRow, Balance, Entry }

// The rows of payments.csv, adjustments.csv and paid.csv.
pub data Ledger {
  payments: List<(Text, Balance)>,
  adjustments: List<(Text, AdjustmentRow)>,
  next_paid: List<Entry>,
}

pub fn Ledger.of(payable: [Entry], paid: [Entry]) -> Ledger {
  by_publisher = balances(payable, paid, (_, publisher) => Text(publisher))
  by_pair = balances(payable, paid, (song, publisher) => (Text(song), Text(publisher)))
  Ledger {
    next_paid: next_paid_rows(payable, paid, by_publisher),
    payments: payment_rows(by_publisher),
    adjustments: adjustment_rows(by_pair),
  }
}

// Adds up the entries under a key that's made from their song and publisher.
fn balances<K: Key + Copy + Owned>(
  payable: [Entry],
  paid: [Entry],
  key: fn(Str, Str) -> K,
) -> Map<K, Balance> {
  var found = Map<K, Balance>()
  for (song, row) in payable {
    found.get_or_insert(key(song, row.publisher), Balance {}).payable += row.amount
  }

  for (song, row) in paid {
    found.get_or_insert(key(song, row.publisher), Balance {}).paid += row.amount
  }

  found
}

fn payment_rows(take by_publisher: Map<Text, Balance>) -> List<(Text, Balance)> {
  var listed = by_publisher.into_list()
  listed.sort_by(((publisher, _)) => publisher[..])
  listed
}

fn adjustment_rows(by_pair: Map<(Text, Text), Balance>) -> List<(Text, AdjustmentRow)> {
  var listed = List<(Text, AdjustmentRow)>()
  for (song, publisher), balance in by_pair {
    if balance.payable != balance.paid { listed.push((song, AdjustmentRow { publisher, balance })) }
  }

  listed.sort_by(((song, row)) => (song[..], row.publisher[..]))
  listed
}

// An overpaid publisher is sent nothing, so its entries stay. The others are brought up to date.
fn next_paid_rows(
  payable: [Entry],
  paid: [Entry],
  by_publisher: Map<Text, Balance>,
) -> List<Entry> {
  var listed = paid.filter(((_, row)) => by_publisher[row.publisher].is_overpaid())
  listed.append(payable.filter(((_, row)) => not by_publisher[row.publisher].is_overpaid()))
  listed.sort_by(((song, row)) => (song[..], row.publisher[..]))
  listed
}

// Each publisher may have been paid all of the earnings, so these may not fit in a Money.
pub data Totals { payable: Cents = 0, paid: Cents = 0, due: Cents = 0, overpaid: Cents = 0 }

pub fn Totals.of(payments: [(Text, Balance)]) -> Totals {
  var totals = Totals {}
  for (_, balance) in payments {
    totals.payable += balance.payable.units
    totals.paid += balance.paid.units
    totals.due += balance.shortfall().units
    totals.overpaid += balance.excess().units
  }

  totals
}

pub fn Totals.text(self) -> Text {
  "payable {cents_text(@payable)} = paid {cents_text(@paid)}"
    + " + due {cents_text(@due)} - overpaid {cents_text(@overpaid)}"
}
