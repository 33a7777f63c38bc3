import ./samples { owns, region, spot }

fn split_of(first: [Claim], second: [Claim]) -> Split {
  compare(Song { first, second }, spot("US")).split()
}

test "each publisher's smaller share is agreed" {
  split = split_of(
    [owns("Ash", 50), owns("Elm", 40)],
    [owns("Ash", 30), owns("Oak", 20), owns("Elm", 40)],
  )
  expect split.agreed == Map.of_pairs([("Ash", 30), ("Elm", 40)])
  expect split.contested == 20 and split.unclaimed == 10
}

test "overlapping claims add up, and claims elsewhere don't count" {
  first = [owns("Ash", 20), owns("Ash", 30, region("US")), owns("Elm", 90, region("GB"))]
  split = split_of(first, [owns("Ash", 50)])
  expect split.agreed == Map.of_pairs([("Ash", 50)])
  expect split.contested == 0 and split.unclaimed == 50
}

test "nothing is agreed if either register is over 100%, however slightly" {
  (exact, over) = ([owns("Ash", 60), owns("Elm", 40)], [owns("Ash", 60), owns("Elm", 40.0001)])
  expect split_of(exact, exact).agreed.size == 2
  for split in [split_of(exact, over), split_of(over, exact), split_of(over, over)] {
    expect split.agreed.is_empty() and split.contested == 100
  }
}

test "a song that one register lacks is contested, and one that both lack is unclaimed" {
  expect split_of([], [owns("Ash", 100)]).contested == 100
  expect split_of([], []).unclaimed == 100
}
