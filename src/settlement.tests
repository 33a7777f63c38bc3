import ./claims { Claim }
import ./reconciliation { reconcile }
import ./samples { owns, region, spot }

fn settled(first: [Claim], second: [Claim], earnings: [Earning]) -> Settlement {
  song = Song { first, second }
  settle(song, reconcile(song).conflicts.map(conflict => conflict.region), earnings)
}

fn earns(amount: Amount, country: Str = "US") -> Earning { Earning { spot: spot(country), amount } }

test "only the disputed and unclaimed shares are held" {
  result =
    settled([owns("Ash", 50), owns("Elm", 40)], [owns("Ash", 30), owns("Elm", 40)], [earns(200)])
  expect result.payable == Map.of_pairs([("Ash", 60), ("Elm", 80)])
  expect result.held == Map.of_pairs([(:conflict(0), 40), (:unclaimed, 20)])
  expect result.rounding == 0
}

test "everything is held where a register is over 100%, and nothing elsewhere" {
  result = settled(
    [owns("Ash", 100)],
    [owns("Ash", 100), owns("Elm", 0.0001, region("GB"))],
    [earns(7, "GB"), earns(5)],
  )
  expect result.payable == Map.of_pairs([("Ash", 5)])
  expect result.held == Map.of_pairs([(:conflict(0), 7)])
}

test "fractions of a cent add up before they're rounded down" {
  halves = [owns("Ash", 50), owns("Elm", 50)]
  result = settled(halves, halves, List.filled(101, earns(0.01)))
  expect result.payable == Map.of_pairs([("Ash", 0.50), ("Elm", 0.50)])
  expect result.rounding == 0.01
}

test "the largest amount is divided exactly" {
  thirds = [owns("Ash", 33.3333), owns("Elm", 66.6667)]
  result = settled(thirds, thirds, [earns(Money.units(Int.max_value()))])
  expect result.payable
    == Map.of_pairs([("Ash", 30744542711609129.84), ("Elm", 61489177656938628.22)])
  expect result.rounding == 0.01
}
