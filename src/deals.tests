import random
import ./claims { Claim }
import ./comparison { Owners }
import ./sample_files { pick, sales_in }
import ./records { Mistake }
import ./samples { owns, region, spot }

test "nothing is sold to its seller, or to two buyers on one day" {
  expect sales_in(["2024-01-01,Ash,Ash,,all,US"]) fails Mistake {
    message: "the seller is also the buyer, on line 2",
  }

  catalog = "2024-01-01,Ash,Elm,,all,US CA"
  song = "2024-01-01,Ash,Oak,Rain,all,US"
  expect sales_in([catalog, "2024-01-01,Ash,Oak,,sync,WORLD"]) fails Mistake { .. }
  expect sales_in([catalog, song]) fails Mistake { .. }
  expect sales_in([song, song.replace("Oak", "Elm")]) fails Mistake { .. }

  expect sales_in([song, catalog]).listed.size == 2
  expect sales_in([catalog, "2024-01-01,Ash,Oak,,all,GB"]).listed.size == 2
  expect sales_in([catalog, "2024-01-02,Ash,Oak,,all,US"]).listed.size == 2
}

test "buying after selling is refused just if it's the same thing on the same day" {
  (catalog, song) = ("2024-01-01,Elm,Oak,,sync,US", "2024-01-01,Elm,Oak,Rain,sync,US")
  (sold, bought) = (each(catalog, song), each(catalog, song).replace("Elm,Oak", "Ash,Elm"))
  expect sales_in([sold, bought]) fails Mistake {
    message: "Elm sells and then buys the same thing on one day, on line 3",
  }

  expect sales_in([bought, sold]).listed.size == 2

  (same, other) = each(("01-01", "01-02"), ("sync", "print"), ("US", "GB"), (",Elm", ",Fir"))
  expect sales_in([sold, bought.replace(same, other)]).listed.size == 2
  expect sales_in([song, "2024-01-01,Ash,Elm,Dust,sync,US"]).listed.size == 2
}

// The time for each song grows with the square of the sales that reach it.
test "a deal is read as one sale for each buyer, however it's divided into rows" (seed: u64) {
  var rows = List<Text>()
  for (buyer, country) in [("Elm", "US"), ("Elm", "CA"), ("Oak", "GB"), ("Oak", "IE")] {
    for right in Right.all { rows.push("2024-01-01,Ash,{buyer},,{right},{country}") }
  }

  var rng = random.new(seed)
  rng.shuffle(edit rows)
  expect sales_in(rows).listed.sorted_by(sale => sale.buyer[..])
    == sales_in(["2024-01-01,Ash,Elm,,all,US CA", "2024-01-01,Ash,Oak,,all,GB IE"]).listed
}

const publishers: List<Text> = ["Ash", "Elm", "Fir", "Oak"]

// As many rows as are accepted, all on day 10, so that most depend on others.
fn busy_day(edit rng: random.Rng) -> List<Text> {
  var rows = List<Text>()
  for _ in 0..30 {
    cells = [
      pick(edit rng, publishers),
      pick(edit rng, publishers),
      pick(edit rng, ["", "", "Rain", "Dust"]),
      pick(edit rng, ["all", "sync", "print", "sync print"]),
      pick(edit rng, ["US", "CA", "GB", "US CA", "WORLD except US"]),
    ]
    row = "1970-01-11,{cells.join(",")}"
    _ = sales_in(rows + [row]) catch _ { continue }
    rows.push(row)
  }

  rows
}

fn owners_after(history: History, title: Str, entries: [Claim]) -> List<Text> {
  followed = history.follow(title, entries)
  var lines = List<Text>()
  for right in Right.all {
    for country in ["US", "CA", "GB", "JP"] {
      for day in [9, 10, 20] {
        owners = Owners.at(followed, spot(country, right, day))
        lines.push("{right} {country} {day}: {publishers.map(name => owners.share(name))}")
      }
    }
  }

  lines
}

test "gathered rows leave everyone the shares that they do one by one, as listed" {
  var rng = random.new(u64(each(0..400)))
  rows = busy_day(edit rng)
  one_by_one = History(rows.flat_map(row => sales_in([row]).listed))

  // In the US, the register shows that Ash kept a part of what it sold to Elm.
  entries = [
    owns("Ash", 1),
    owns("Elm", 2),
    owns("Fir", 4, region(last: 15)),
    owns("Oak", 8),
    owns("Ash", 16, region("US", first: 10)),
    owns("Elm", 32, region("US", first: 10)),
  ]
  for title in ["Rain", "Dust", "Other"] {
    expect owners_after(sales_in(rows).into_history(), title, entries)
      == owners_after(one_by_one, title, entries)
  }
}

test "deals that don't depend on each other are one sale each, in any order" (seed: u64) {
  var rows = List<Text>()
  for deal in ["Ash,Elm,", "Oak,Elm,", "Fir,Elm,Rain"] {
    for right in Right.all {
      for country in ["US", "CA", "GB"] { rows.push("2024-01-01,{deal},{right},{country}") }
    }
  }

  var rng = random.new(seed)
  rng.shuffle(edit rows)
  expect sales_in(rows).into_history().sales.sorted_by(sale => sale.seller[..])
    == sales_in([
      "2024-01-01,Ash,Elm,,all,US CA GB",
      "2024-01-01,Fir,Elm,Rain,all,US CA GB",
      "2024-01-01,Oak,Elm,,all,US CA GB",
    ]).listed
}
