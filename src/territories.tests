fn rewritten(text: Str) -> Text? { Territories.read(text)?.text() }

expect codes.size == country_count and by_code.size == country_count and codes.is_sorted()

test "territories are written in their shortest form" {
  expect rewritten("us, ca  US") == "CA US"
  expect rewritten("World") == "WORLD"
  expect rewritten("world except US CA") == "WORLD except CA US"
  expect rewritten(codes.join(" ")) == "WORLD"
  expect rewritten(codes[1..].join(" ")) == "WORLD except AD"
  expect rewritten("WORLD except {codes[..249].join(" ")}") == "ZW"
}

test "a mistake in a territory is refused" {
  text = each("", "UK", "USA", "WORLD except UK", "WORLD except", "WORLD US", "US except CA")
  expect Territories.read(text) is none
}

expect Territories.read("WORLD except {codes.join(" ")}") is none

test "what's written reads back the same" (members: List<Country>) {
  set = Territories.of(members)
  for written in [set, world.without(set)] {
    if not written.is_empty() { expect Territories.read(written.text()) == written }
  }
}

test "sets agree with plain lists" (some_countries: List<Country>, others: List<Country>) {
  (left, right) = (Territories.of(some_countries), Territories.of(others))
  expect left.members() == countries.filter(country => some_countries.has(country))
  expect left.first() == left.members().first()
  expect left.overlaps(right) == some_countries.any(country => others.has(country))
  for country in countries {
    (in_left, in_right) = (some_countries.has(country), others.has(country))
    expect left.has(country) == in_left
    expect left.union(right).has(country) == (in_left or in_right)
    expect left.intersection(right).has(country) == (in_left and in_right)
    expect left.without(right).has(country) == (in_left and not in_right)
  }
}

test "each code stands for its own country, and for no other" {
  code = codes[each(0..country_count)]
  set = Territories.read(code) else panic("that's a code")
  expect Country.read(code)?.text() == code
  expect countries.filter(country => set.has(country)).map(country => country.text()) == [code]
}

// Generated sets are nearly always small, so they don't reach the change from one form to the
// other.
test "a set of any size reads back the same" {
  size = each(1..=country_count)
  set = Territories.of(countries[..size])
  expect Territories.read(set.text()) == set
  expect set.text().starts_with("WORLD") == (size > 125)
}
