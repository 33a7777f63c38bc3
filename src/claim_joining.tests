import random
import ./samples { owns, region }

test "a claim that's cut by dates, countries and rights is joined again" (seed: u64) {
  var entries = List<Claim>()
  for (first, last) in [(0, 9), (10, 10), (11, 30)] {
    for territories in ["US", "CA GB", "WORLD except US CA GB"] {
      for rights in ["sync", "performance mechanical print"] {
        for name in ["Ash", "Ash", "Elm"] {
          entries.push(owns(name, 25, region(territories, rights, first, last)))
        }
      }
    }
  }

  var rng = random.new(seed)
  rng.shuffle(edit entries)
  all_of_it = region(first: 0, last: 30)
  expect join_claims(entries) == [owns("Ash", 50, all_of_it), owns("Elm", 25, all_of_it)]
}

test "claims that overlap, or have a day between them, stay apart" {
  other: Region = each(
    region("US CA", first: 0, last: 9),
    region("US", first: 9, last: 20),
    region("US", first: 11, last: 20),
  )
  expect join_claims([
    owns("Ash", 50, region("US", first: 0, last: 9)),
    owns("Ash", 50, other),
  ]).size == 2
}
