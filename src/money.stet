// Amounts of money, and exact shares of them.
import ./claims { Share }

pub type Money = Decimal(2)
pub type Amount = Money where it >= 0

// For a total that may be too large for an Amount.
pub type Cents = i128 where it >= 0

pub fn cents_text(cents: Cents) -> Text { "{cents / 100}.{Int(cents % 100).zero_pad(2)}" }

// An amount times a share is a whole number of these parts of a cent.
pub const parts_per_cent = 1_000_000

type Parts = i128 where it >= 0

// Keeps each account's shares of many amounts without rounding them.
pub type Accounts<K: Key + Copy + Owned> { balances: Map<K, Parts> = Map() }

pub fn Accounts.new() -> Accounts<K> { Accounts {} }

pub spec fn Accounts.parts(self, account: K) -> Int { @balances.get(account) else 0 }
pub spec fn Accounts.total_parts(self) -> Int { @balances.values().sum() }

pub spec fn cents_for<K: Key>(amounts: Map<K, Amount>, account: K) -> Int {
  (amounts.get(account) else 0).units
}

pub spec fn total_cents<K: Key>(amounts: Map<K, Amount>) -> Int {
  amounts.values().sum(amount => amount.units)
}

pub fn Accounts.credit(edit self, account: K, amount: Amount, share: Share) {
  claim @total_parts() == (old self).total_parts() + amount.units * share.units
  claim every other: K {
    @parts(other)
      == (old self).parts(other) + if other == account { amount.units * share.units } else { 0 }
  }

  @balances.get_or_insert(account, 0) += i128(amount.units) * share.units
}

pub fn Accounts.credit_each(edit self, shares: Map<K, Share>, amount: Amount) {
  claim @total_parts()
    == (old self).total_parts() + amount.units * shares.values().sum(share => share.units)
  claim every account: K {
    @parts(account) == (old self).parts(account) + amount.units * (shares.get(account) else 0).units
  }

  for account, share in shares { @credit(account, amount, share) }
}

pub fn Accounts.round_down(self) -> Map<K, Amount> {
  claim every account: K {
    cents_for(result, account) == @parts(account) / parts_per_cent
  }

  claim total_cents(result) * parts_per_cent <= @total_parts()

  var amounts = Map<K, Amount>()
  for account, parts in @balances { amounts[account] = Money.units(Int(parts / parts_per_cent)) }
  amounts
}

pub fn total<K: Key>(amounts: Map<K, Amount>) -> Money {
  claim result.units == total_cents(amounts)

  var sum: Money = 0
  for _, amount in amounts { sum += amount }
  sum
}
