import ./samples { SmallDay, SmallRegion, owns, region, small_spots, spot }
import ./rights { all_rights }
import ./territories { world }

fn sale(day: DayNumber, seller: Str, buyer: Str) -> Sale {
  Sale { day, seller, buyer, song: none, rights: all_rights, territories: world }
}

// Lists who owns the song Rain after the sales, as in "Ash 30 Elm 20".
fn owners_on(day: DayNumber, entries: [Claim], sales: [Sale], country: Str = "US") -> Text {
  owners = Owners.at(History(sales).follow("Rain", entries), spot(country, day: day))
  owners.shares
    .map((publisher, share) => "{publisher} {claims.share_text(share)}")
    .sorted()
    .join(" ")
}

test "a chain of sales is followed by date, however it's listed" {
  sales = [sale(20, "Elm", "Oak"), sale(30, "Oak", "Ash"), sale(10, "Ash", "Elm")]
  owners = [9, 10, 19, 20, 30].map(day => owners_on(day, [owns("Ash", 50)], sales))
  expect owners[..] == ["Ash 50", "Elm 50", "Elm 50", "Oak 50", "Ash 50"]
}

test "a seller can't sell what it only buys later" {
  expect owners_on(30, [owns("Ash", 50)], [sale(10, "Elm", "Oak"), sale(20, "Ash", "Elm")])
    == "Elm 50"
}

test "sales on one day happen in the order listed" {
  (first, second) = (sale(10, "Ash", "Elm"), sale(10, "Elm", "Oak"))
  expect owners_on(10, [owns("Ash", 50)], [first, second]) == "Oak 50"
  expect owners_on(10, [owns("Ash", 50)], [second, first]) == "Elm 50"
}

test "a sale covers only its own song, countries and rights" {
  entries = [owns("Ash", 50)]
  in_us = Sale { ..sale(10, "Ash", "Elm"), song: "Rain", territories: region("US").territories }
  expect owners_on(10, entries, [in_us], "US") == "Elm 50"
  expect owners_on(10, entries, [in_us], "GB") == "Ash 50"
  expect owners_on(10, entries, [Sale { ..in_us, song: "Dust" }]) == "Ash 50"
  expect owners_on(10, entries, [Sale { ..in_us, rights: Rights.of([:sync]) }]) == "Ash 50"
}

test "a renewal goes to the buyer, but a later gain stays with the seller" {
  sales = [sale(10, "Ash", "Elm")]
  first_term = owns("Ash", 50, region(last: 19))
  expect owners_on(30, [first_term, owns("Ash", 50, region(first: 20))], sales) == "Elm 50"
  expect owners_on(30, [first_term, owns("Ash", 80, region(first: 20))], sales) == "Ash 30 Elm 50"
  expect owners_on(30, [first_term, owns("Ash", 50, region(first: 21))], sales) == "Ash 50"
  expect owners_on(30, [owns("Ash", 50, region(first: 11))], sales) == "Ash 50"
}

test "a register that already shows a sale is left as it is" {
  entries: List<Claim> = [owns("Ash", 50, region(last: 9)), owns("Elm", 50, region(first: 10))]
  expect History([sale(10, "Ash", "Elm")]).follow("Rain", entries) == entries
}

test "a sale of some of a share leaves each side with what the register gives it" {
  (buyer_had, sold, kept) = (each(0, 10), each(1, 30), each(1, 30))
  var entries: List<Claim> = [
    owns("Elm", Share(buyer_had)),
    owns("Ash", Share(kept), region(first: 10)),
    owns("Elm", Share(sold), region(first: 10)),
  ]

  // Some registers list only current claims.
  if each(true, false) {
    entries.push(owns("Ash", Share(sold + kept), region(last: 9)))
  }

  day = each(9, 10, 11, 1000)
  expect owners_on(day, entries, [sale(10, "Ash", "Elm")]) == owners_on(day, entries, [])
}

test "a partial sale that the register doesn't show on its date moves everything" {
  (ash_to_elm, elm_to_oak) = (sale(10, "Ash", "Elm"), sale(10, "Elm", "Oak"))
  from_day = each(9, 10, 11)
  before = owns("Ash", 100, region(last: from_day - 1))
  (kept, after) = (owns("Ash", 40, region(first: from_day)), region(first: from_day))
  expect owners_on(20, [before, kept, owns("Elm", 60, after)], [ash_to_elm])
    == if from_day == 10 { "Ash 40 Elm 60" } else { "Elm 100" }

  // Elm's share never rises here, since it sold that on at once.
  expect owners_on(20, [before, kept, owns("Oak", 60, after)], [ash_to_elm, elm_to_oak])
    == "Oak 100"
}

test "a kept part is judged by the register's own rows, and not by what earlier sales left" {
  sales = [sale(5, "Oak", "Ash"), sale(10, "Ash", "Elm")]
  (until, from) = (region(last: 9), region(first: 10))
  expect owners_on(
    20,
    [owns("Oak", 100, until), owns("Oak", 40, from), owns("Elm", 60, from)],
    sales,
  ) == "Elm 100"
  expect owners_on(
    20,
    [owns("Oak", 40, until), owns("Ash", 40, from), owns("Elm", 60, from)],
    sales,
  ) == "Ash 40 Elm 60"
}

test "no share changes on the first possible date, which has no day before it" {
  expect owners_on(0, [owns("Ash", 40), owns("Elm", 60)], [sale(first_day, "Ash", "Elm")])
    == "Elm 100"
}

type Publisher = ash | elm | oak

test "a sale moves shares only from seller to buyer, and only where it applies" (
  recorded: List<(Publisher, u8, SmallRegion)>,
  day: SmallDay,
  scope: SmallRegion,
) {
  entries = recorded.map(((owner, share, small)) => owns(owner.name, Share(share), small.region()))
  covered = scope.region()
  deal = Sale {
    ..sale(day, "ash", "elm"),
    rights: covered.rights,
    territories: covered.territories,
  }

  followed = History([deal]).follow("Rain", entries)
  for place in small_spots() {
    (before, after) = (Owners.at(entries, place), Owners.at(followed, place))
    expect after.total == before.total
    expect after.share("oak") == before.share("oak")
    expect after.share("ash") <= before.share("ash")
    (eve, start) = (
      Owners.at(entries, Spot { ..place, day: day - 1 }),
      Owners.at(entries, Spot { ..place, day }),
    )
    is_part_kept = start.share("elm") > eve.share("elm")
      and start.share("ash") != eve.share("ash")
      and start.share("ash") > 0
    if is_part_kept or not deal.region().covers(place) {
      expect after.share("ash") == before.share("ash")
    } else if place.day == day {
      expect after.share("ash") == 0
    }
  }
}

test "handing a claim over leaves the same few claims as cutting and joining it" (
  held: SmallRegion,
  day: SmallDay,
  scope: SmallRegion,
) {
  (entry, covered) = (owns("Ash", 50, held.region()), scope.region())
  deal = Sale {
    ..sale(day, "Ash", "Elm"),
    rights: covered.rights,
    territories: covered.territories,
  }

  if not deal.affects(entry) or entry.region.period.first > day { return }

  var handed = List<Claim>()
  deal.hand_over(entry, edit handed)
  expect Set.of(handed) == Set.of(deal.transfer([entry], []))
}
