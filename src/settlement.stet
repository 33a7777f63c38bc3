// Divides a song's earnings into what's payable and what's held.
import ./claims {
  Song, is_disputed, is_overclaimed, releasable_share, smaller_share, unclaimed_share,
}
import ./comparison { compare }
import ./earnings { Earning }
import ./money { Accounts, Amount, Money, cents_for, parts_per_cent, total_cents }
import ./pieces { is_covered }
import ./regions { Region, Spot }

// Why money is held. A conflict is given by its position among the song's conflicts.
pub type Hold = conflict(Size) | unclaimed

// `rounding` is held too. It's the fractions of a cent that were left over from all the rest.
pub data Settlement { payable: Map<Text, Amount>, held: Map<Hold, Amount>, rounding: Money }

pub spec fn releasable_parts(song: Song, publisher: Str, earnings: [Earning]) -> Int {
  earnings.sum(line => line.amount.units * releasable_share(song, publisher, line.spot))
}

pub spec fn unclaimed_parts(song: Song, earnings: [Earning]) -> Int {
  earnings.sum(line => line.amount.units * unclaimed_share(song, line.spot))
}

spec fn has_every_dispute(conflicts: [Region], song: Song) -> Bool {
  every spot: Spot {
    if is_disputed(song, spot) { is_covered(spot, conflicts) }
  }
}

pub spec fn is_listed(hold: Hold, conflict_count: Int) -> Bool {
  if hold is :conflict(at) { at < conflict_count } else { true }
}

pub spec fn overclaimed_cents(song: Song, earnings: [Earning]) -> Int {
  earnings.sum(line => if is_overclaimed(song, line.spot) { line.amount.units } else { 0 })
}

// Fractions are carried through all of a song's earnings and rounded down once. Rounding each line
// would hold most of the money from streams that earn a cent at a time.
pub fn settle(song: Song, conflicts: [Region], earnings: [Earning]) -> Settlement {
  proved require has_every_dispute(conflicts, song)

  // Payable and held cents equal the earnings exactly, and rounding never makes up for an excess.
  claim total_cents(result.payable) + total_cents(result.held) + result.rounding.units
    == earnings.sum(line => line.amount.units)
  claim result.rounding >= 0

  // Each publisher gets its agreed share of the earnings, rounded down to a cent.
  claim every publisher: Text {
    cents_for(result.payable, publisher)
      == releasable_parts(song, publisher, earnings) / parts_per_cent
  }

  // No more is payable to a publisher than the smaller of its two recorded shares.
  claim every publisher: Text {
    cents_for(result.payable, publisher) * parts_per_cent
      <= earnings.sum(line => line.amount.units * smaller_share(song, publisher, line.spot))
  }

  // Whatever was earned where a register is over 100% is held.
  claim total_cents(result.held) + result.rounding.units >= overclaimed_cents(song, earnings)

  // What's held as unclaimed is what even the fuller register leaves, rounded down to a cent.
  claim cents_for(result.held, :unclaimed) == unclaimed_parts(song, earnings) / parts_per_cent

  // The rest is held for conflicts that are listed.
  claim every hold: Hold {
    is_listed(hold, conflicts.size) or cents_for(result.held, hold) == 0
  }

  var owed = Accounts<Text>(), withheld = Accounts<Hold>(), earned: Money = 0
  for at, line in earnings {
    invariant earned.units == earnings[..at].sum(done => done.amount.units)
    invariant owed.total_parts() + withheld.total_parts() == earned.units * parts_per_cent
    invariant withheld.total_parts() >= overclaimed_cents(song, earnings[..at]) * parts_per_cent
    invariant every publisher: Text {
      owed.parts(publisher) == releasable_parts(song, publisher, earnings[..at])
    }

    invariant withheld.parts(:unclaimed) == unclaimed_parts(song, earnings[..at])
    invariant every hold: Hold { is_listed(hold, conflicts.size) or withheld.parts(hold) == 0 }

    divide(song, conflicts, line, edit owed, edit withheld)
    earned += line.amount
  }

  (payable, held) = (owed.round_down(), withheld.round_down())
  Settlement { payable, held, rounding: earned - money.total(payable) - money.total(held) }
}

fn divide(
  song: Song,
  conflicts: [Region],
  line: Earning,
  edit owed: Accounts<Text>,
  edit withheld: Accounts<Hold>,
) {
  proved require has_every_dispute(conflicts, song)
  claim owed.total_parts() + withheld.total_parts()
    == (old owed).total_parts() + (old withheld).total_parts() + line.amount.units * parts_per_cent
  claim withheld.total_parts()
    >= (old withheld).total_parts()
      + if is_overclaimed(song, line.spot) { line.amount.units * parts_per_cent } else { 0 }
  claim every publisher: Text {
    owed.parts(publisher)
      == (old owed).parts(publisher)
        + line.amount.units * releasable_share(song, publisher, line.spot)
  }

  claim withheld.parts(:unclaimed)
    == (old withheld).parts(:unclaimed) + line.amount.units * unclaimed_share(song, line.spot)
  claim every hold: Hold {
    is_listed(hold, conflicts.size) or withheld.parts(hold) == (old withheld).parts(hold)
  }

  split = compare(song, line.spot).split()
  owed.credit_each(split.agreed, line.amount)
  if split.unclaimed > 0 { withheld.credit(:unclaimed, line.amount, split.unclaimed) }
  if split.contested > 0 {
    withheld.credit(:conflict(conflict_at(conflicts, line.spot)), line.amount, split.contested)
  }
}

fn conflict_at(conflicts: [Region], spot: Spot) -> Size {
  proved require is_covered(spot, conflicts)
  claim never panics
  claim result < conflicts.size and regions.lies_in(spot, conflicts[result])

  conflicts.find_where(region => region.covers(spot))
    else panic("every contested spot is in a conflict")
}
