import ./samples { region, spot }

test "a region covers both of its end days, and only its own rights and countries" {
  licensed = region("WORLD except US CA", "sync", 10, 20)
  expect licensed.covers(spot("GB", :sync, each(10, 15, 20)))
  expect not licensed.covers(spot("GB", :sync, each(9, 21)))
  expect not licensed.covers(spot("CA", :sync, 15))
  expect not licensed.covers(spot("GB", :print, 15))
}

test "regions overlap only if they share a day, a right and a country" {
  licensed = region("US CA", "sync", 10, 20)
  expect licensed.overlaps(region("CA MX", first: 20))
  expect licensed.overlaps(region(last: 10))
  expect not licensed.overlaps(region(first: 21))
  expect not licensed.overlaps(region(last: 9))
  expect not licensed.overlaps(region("MX"))
  expect not licensed.overlaps(region(rights: "print"))
}
