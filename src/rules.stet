// What a song's rows in the result files have to say, in terms of the files that were read. Shares
// are counted in a Percent's units, of which 100% has a million.
import ./claims { Claim, Share, recorded_total }
import ./earnings { Earning }
import ./reconciliation { Dispute }
import ./regions { Spot, lies_in }
import ./rows { AgreedRow, ConflictRow, HeldRow, PayableRow }
import ./sales { Sale, share_after }

// All that the inputs say about one song. The claims are as they're recorded, before any sale.
pub spec data Facts {
  title: Text,
  first: List<Claim>,
  second: List<Claim>,
  sales: List<Sale>,
  earnings: List<Earning>,
}

pub spec fn Facts.first_share(self, publisher: Str, spot: Spot) -> Int {
  share_after(@sales, @title, @first, publisher, spot)
}

pub spec fn Facts.second_share(self, publisher: Str, spot: Spot) -> Int {
  share_after(@sales, @title, @second, publisher, spot)
}

pub spec fn Facts.fuller_total(self, spot: Spot) -> Int {
  max(recorded_total(@first, spot), recorded_total(@second, spot))
}

pub spec fn Facts.is_over(self, spot: Spot) -> Bool { @fuller_total(spot) > 1_000_000 }

pub spec fn Facts.smaller_share(self, publisher: Str, spot: Spot) -> Int {
  min(@first_share(publisher, spot), @second_share(publisher, spot))
}

pub spec fn Facts.agreed_share(self, publisher: Str, spot: Spot) -> Int {
  if @is_over(spot) { 0 } else { @smaller_share(publisher, spot) }
}

// Some share of each line of earnings, in all, rounded down to a cent.
pub spec fn Facts.cents(self, share: fn(Spot) -> Int) -> Int {
  @earnings.sum(line => line.amount.units * share(line.spot)) / 1_000_000
}

pub spec fn payable_to(payable: [PayableRow], publisher: Str) -> Int {
  payable.sum(row => if row.publisher == publisher { row.amount.units } else { 0 })
}

pub spec fn payable_in_all(payable: [PayableRow]) -> Int { payable.sum(row => row.amount.units) }
pub spec fn held_in_all(held: [HeldRow]) -> Int { held.sum(row => row.amount.units) }

pub spec fn held_as_unclaimed(held: [HeldRow]) -> Int {
  held.sum(row => if row.cause is :unclaimed { row.amount.units } else { 0 })
}

pub spec fn Facts.is_settled_by(self, payable: [PayableRow], held: [HeldRow]) -> Bool {
  // Rule 1: no more is payable to a publisher than the smaller of its two shares.
  every publisher: Text {
    payable_to(payable, publisher) <= @cents(spot => @smaller_share(publisher, spot))
  }
    // Rule 2: all that's earned where a register is over 100% is held.
    and held_in_all(held)
      >= @earnings.sum(line => if @is_over(line.spot) { line.amount.units } else { 0 })
    // Rule 3: payable and held cents equal the earnings.
    and payable_in_all(payable) + held_in_all(held) == @earnings.sum(line => line.amount.units)
    // Rule 4: each publisher gets all of its agreed share.
    and every publisher: Text {
      payable_to(payable, publisher) == @cents(spot => @agreed_share(publisher, spot))
    }
    // What's held as unclaimed is what even the fuller register leaves.
    and held_as_unclaimed(held) == @cents(spot => max(1_000_000 - @fuller_total(spot), 0))
}

// Each share that can be released is in exactly one row, and nothing else is in any.
pub spec fn Facts.is_agreed_in(self, agreed: [AgreedRow]) -> Bool {
  every spot: Spot {
    every publisher: Text {
      every share: Share {
        agreed.count(
          row => row.publisher == publisher and row.share == share and lies_in(spot, row.region)
        ) == Int(share > 0 and share.units == @agreed_share(publisher, spot))
      }
    }
  }
}

pub spec fn Facts.is_disputed(self, spot: Spot) -> Bool {
  @is_over(spot) or any publisher: Text {
    @first_share(publisher, spot) != @second_share(publisher, spot)
  }
}

// The reason is right, and the stakes are those of just the publishers whose money is held.
pub spec fn Facts.is_described_by(self, dispute: Dispute, spot: Spot) -> Bool {
  (dispute.reason is :overclaimed) == @is_over(spot)
    and every stake in dispute.stakes {
      stake.first.units == @first_share(stake.publisher, spot)
        and stake.second.units == @second_share(stake.publisher, spot)
    }
    and every publisher: Text {
      larger = max(@first_share(publisher, spot), @second_share(publisher, spot))
      dispute.stakes.any(stake => stake.publisher == publisher)
        == (larger > @agreed_share(publisher, spot))
    }
}

// Rule 6: every disagreement is described in exactly one row, and nothing else is in any.
pub spec fn Facts.is_disputed_in(self, conflicts: [ConflictRow]) -> Bool {
  every spot: Spot {
    conflicts.count(row => lies_in(spot, row.region)) == Int(@is_disputed(spot))
      and every row in conflicts {
        not lies_in(spot, row.region) or @is_described_by(row.dispute, spot)
      }
  }
}

// Money that's held for a conflict names one of its own song's, and gives the same reason.
pub spec fn names_its_conflicts(held: [HeldRow], conflicts: [ConflictRow]) -> Bool {
  every row in held {
    if row.cause is :conflict(number, reason) {
      any conflict in conflicts {
        conflict.number == number and conflict.dispute.reason == reason
      }
    }
  }
}
