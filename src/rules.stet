// What a song's rows in the result files have to say, in terms of the files that were read. Shares
// are counted in a Percent's units, of which 100% has a million.
import ./claims { Claim, recorded_total }
import ./regions { Spot }
import ./rows { HeldRow, PayableRow }
import ./sales { Sale, share_after }
import ./settlement { Earning }

// All that the inputs say about one song. The claims are as they're recorded, before any sale.
pub spec data Facts {
  title: Text,
  first: List<Claim>,
  second: List<Claim>,
  sales: List<Sale>,
  earnings: List<Earning>,
}

pub spec fn Facts.first_share(self, publisher: Str, spot: Spot) -> Int {
  share_after(@sales, @title, @first, publisher, spot)
}

pub spec fn Facts.second_share(self, publisher: Str, spot: Spot) -> Int {
  share_after(@sales, @title, @second, publisher, spot)
}

pub spec fn Facts.fuller_total(self, spot: Spot) -> Int {
  max(recorded_total(@first, spot), recorded_total(@second, spot))
}

pub spec fn Facts.is_over(self, spot: Spot) -> Bool { @fuller_total(spot) > 1_000_000 }

pub spec fn Facts.smaller_share(self, publisher: Str, spot: Spot) -> Int {
  min(@first_share(publisher, spot), @second_share(publisher, spot))
}

pub spec fn Facts.agreed_share(self, publisher: Str, spot: Spot) -> Int {
  if @is_over(spot) { 0 } else { @smaller_share(publisher, spot) }
}

// Some share of each line of earnings, in all, rounded down to a cent.
pub spec fn Facts.cents(self, share: fn(Spot) -> Int) -> Int {
  @earnings.sum(line => line.amount.units * share(line.spot)) / 1_000_000
}

pub spec fn paid_to(payable: [PayableRow], publisher: Str) -> Int {
  payable.sum(row => if row.publisher == publisher { row.amount.units } else { 0 })
}

pub spec fn paid_in_all(payable: [PayableRow]) -> Int { payable.sum(row => row.amount.units) }
pub spec fn held_in_all(held: [HeldRow]) -> Int { held.sum(row => row.amount.units) }

pub spec fn held_as_unclaimed(held: [HeldRow]) -> Int {
  held.sum(row => if row.cause is :unclaimed { row.amount.units } else { 0 })
}

pub spec fn Facts.is_paid_by(self, payable: [PayableRow], held: [HeldRow]) -> Bool {
  // Rule 1: no publisher is paid more than the smaller of its two shares.
  every publisher: Text {
    paid_to(payable, publisher) <= @cents(spot => @smaller_share(publisher, spot))
  }
    // Rule 2: all that's earned where a register is over 100% is held.
    and held_in_all(held)
      >= @earnings.sum(line => if @is_over(line.spot) { line.amount.units } else { 0 })
    // Rule 3: paid and held cents equal the earnings.
    and paid_in_all(payable) + held_in_all(held) == @earnings.sum(line => line.amount.units)
    // Rule 4: each publisher gets all of its agreed share.
    and every publisher: Text {
      paid_to(payable, publisher) == @cents(spot => @agreed_share(publisher, spot))
    }
    // What's held as unclaimed is what even the fuller register leaves.
    and held_as_unclaimed(held) == @cents(spot => max(1_000_000 - @fuller_total(spot), 0))
}
