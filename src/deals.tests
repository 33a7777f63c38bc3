import random
import ./claims { Claim }
import ./comparison { Owners }
import ./sample_files { pick, sales_in }
import ./sales { History }
import ./samples { owns, region, spot }

const publishers: List<Text> = ["Ash", "Elm", "Fir", "Oak"]

// As many rows as are accepted, all on day 10, so that most depend on others.
fn busy_day(edit rng: random.Rng) -> List<Text> {
  var rows = List<Text>()
  for _ in 0..30 {
    cells = [
      pick(edit rng, publishers),
      pick(edit rng, publishers),
      pick(edit rng, ["", "", "Rain", "Dust"]),
      pick(edit rng, ["all", "sync", "print", "sync print"]),
      pick(edit rng, ["US", "CA", "GB", "US CA", "WORLD except US"]),
    ]
    row = "1970-01-11,{cells.join(",")}"
    _ = sales_in(rows + [row]) catch _ { continue }
    rows.push(row)
  }

  rows
}

fn owners_after(sales: [Sale], title: Str, entries: [Claim]) -> List<Text> {
  followed = History(sales).follow(title, entries)
  var lines = List<Text>()
  for right in Right.all {
    for country in ["US", "CA", "GB", "JP"] {
      for day in [9, 10, 20] {
        owners = Owners.at(followed, spot(country, right, day))
        lines.push("{right} {country} {day}: {publishers.map(name => owners.share(name))}")
      }
    }
  }

  lines
}

test "gathered rows leave everyone the shares that they do one by one, as listed" {
  var rng = random.new(u64(each(0..400)))
  rows = busy_day(edit rng)
  one_by_one = rows.flat_map(row => sales_in([row]))

  // In the US, the register shows that Ash kept a part of what it sold to Elm.
  entries = [
    owns("Ash", 1),
    owns("Elm", 2),
    owns("Fir", 4, region(last: 15)),
    owns("Oak", 8),
    owns("Ash", 16, region("US", first: 10)),
    owns("Elm", 32, region("US", first: 10)),
  ]
  for title in ["Rain", "Dust", "Other"] {
    expect owners_after(gather(sales_in(rows)), title, entries)
      == owners_after(one_by_one, title, entries)
  }
}

test "deals that don't depend on each other are one sale each, in any order" (seed: u64) {
  var rows = List<Text>()
  for deal in ["Ash,Elm,", "Oak,Elm,", "Fir,Elm,Rain"] {
    for right in Right.all {
      for country in ["US", "CA", "GB"] { rows.push("2024-01-01,{deal},{right},{country}") }
    }
  }

  var rng = random.new(seed)
  rng.shuffle(edit rows)
  expect gather(sales_in(rows)).sorted_by(sale => sale.seller[..]) == sales_in([
    "2024-01-01,Ash,Elm,,all,US CA GB",
    "2024-01-01,Fir,Elm,Rain,all,US CA GB",
    "2024-01-01,Oak,Elm,,all,US CA GB",
  ])
}
