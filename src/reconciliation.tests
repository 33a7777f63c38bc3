import ./claims { Claim }
import ./regions { Region }
import ./samples { owns, region }

fn conflicts_of(first: [Claim], second: [Claim]) -> List<(Region, Text)> {
  reconcile(Song { first, second }).conflicts.map(each => (each.region, each.label.describe()))
}

test "registers that cut the same shares differently agree" {
  first = [owns("Ash", 100)]
  second = [
    owns("Ash", 100, region("WORLD except US")),
    owns("Ash", 60, region("US")),
    owns("Ash", 40, region("US", last: 9)),
    owns("Ash", 40, region("US", first: 10)),
  ]

  all_of_it = Labeled { label: Agreement { publisher: "Ash", share: 100 }, region: region() }
  expect reconcile(Song { first, second })
    == Reconciliation { agreements: [all_of_it], conflicts: [] }
}

test "a conflict covers just where the registers differ" {
  first = [owns("Ash", 50), owns("Elm", 50)]
  second = [
    owns("Ash", 50),
    owns("Elm", 50, region("WORLD except US CA")),
    owns("Oak", 12.5, region("US CA")),
  ]
  expect conflicts_of(first, second) == [(region("US CA"), "Elm 50% vs 0% | Oak 0% vs 12.5%")]
}

test "a dispute stays in one piece while undisputed shares change hands" {
  others = [owns("Elm", 50, region(last: 9)), owns("Oak", 40, region("US", first: 10))]
  expect conflicts_of(others + [owns("Ash", 50)], others + [owns("Ash", 30)])
    == [(region(), "Ash 50% vs 30%")]
}

test "one day's overlap is a conflict even if both registers have it" {
  both = [owns("Ash", 100, region(last: 10)), owns("Elm", 100, region(first: 10))]
  expect conflicts_of(both, both)
    == [(region(first: 10, last: 10), "Ash 100% vs 100% | Elm 100% vs 100% | in all 200% vs 200%")]
}
