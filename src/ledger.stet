// Sets what's payable to date against what's been paid.
import ./money { Cents, cents_text }
import ./rows { Balance, Entry }

// The rows of payments.csv, each with its publisher.
pub fn payments(payable: [Entry], paid: [Entry]) -> List<(Text, Balance)> {
  var balances = Map<Text, Balance>()
  for (_, row) in payable {
    balances.get_or_insert(row.publisher, Balance {}).payable += row.amount
  }

  for (_, row) in paid {
    balances.get_or_insert(row.publisher, Balance {}).paid += row.amount
  }

  var listed = balances.into_list()
  listed.sort_by(((publisher, _)) => publisher[..])
  listed
}

// Each publisher may have been paid all of the earnings, so these may not fit in a Money.
pub data Totals { payable: Cents = 0, paid: Cents = 0, due: Cents = 0, overpaid: Cents = 0 }

pub fn Totals.of(balances: [(Text, Balance)]) -> Totals {
  var totals = Totals {}
  for (_, balance) in balances {
    totals.payable += balance.payable.units
    totals.paid += balance.paid.units
    totals.due += balance.shortfall().units
    totals.overpaid += balance.excess().units
  }

  totals
}

pub fn Totals.text(self) -> Text {
  "payable {cents_text(@payable)} = paid {cents_text(@paid)}"
    + " + due {cents_text(@due)} - overpaid {cents_text(@overpaid)}"
}
