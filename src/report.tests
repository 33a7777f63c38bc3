// Compares all the result files with the model's answers, on generated inputs.
import csv
import random
import time
import ./model {
  Inputs, Point, Row, applies, cents_due, cents_in, countries, dates, kinds, publishers, share_in,
  shows_part_kept,
}
import ./records
import ./sample_files { earnings_in, lines_of, paid_in, pick, register_in, sales_in, spellings_in }
import ./spellings { Spellings }

const songs: List<Text> = ["Rain", "Dust"]

const named_rights: List<Text> = [
  "all",
  "all",
  "all",
  "performance",
  "mechanical",
  "print",
  "performance mechanical",
  "mechanical print",
  "performance sync print",
]

fn random_scope(edit rng: random.Rng) -> Row {
  [
    pick(edit rng, named_rights),
    pick(edit rng, ["WORLD", "WORLD", "US", "CA GB", "WORLD except US", "WORLD except US CA"]),
  ]
}

fn random_claims(edit rng: random.Rng, count: Size) -> List<Row> {
  List.filled_by(count, _ => {
    share = pick(edit rng, ["0", "10", "25", "25", "33.3333", "50", "50", "100", "100.0001"])
    owner: Row = [pick(edit rng, songs), pick(edit rng, publishers), share]
    ends = List.filled_by(2, _ => pick(edit rng, dates[1..7])).sorted()
    period = ends.map(date => if rng.below(2) == 0 { Text() } else { date })
    owner + random_scope(edit rng) + period
  })
}

// Sales are in random order. A third of them have the same date and seller as the one before.
fn random_sales(edit rng: random.Rng) -> List<Row> {
  var sales = List<Row>()
  for _ in 0..rng.below(12) {
    var date = pick(edit rng, dates[1..7]), seller = pick(edit rng, publishers)
    if sales.last() is some(before) and rng.below(3) == 0 {
      (date, seller) = (before[0], before[1])
    }

    buyer = pick(edit rng, publishers.filter(name => name != seller))
    deal: Row = [date, seller, buyer, pick(edit rng, ["", "", "Rain", "Dust"])]
    sales.push(deal + random_scope(edit rng))
  }

  sales
}

// Claims that change the buyer's share, and maybe the seller's, on the day of a sale.
fn random_changes(edit rng: random.Rng, sale: Row) -> List<Row> {
  (song, day) = (pick(edit rng, songs), dates.find(sale[0]) else panic("that's one of the dates"))
  (until, from) = (["", dates[day - 1]], [sale[0], ""])
  var changes: List<Row> = [[song, sale[2], "10"] + random_scope(edit rng) + from]
  for period in [until, from] {
    owner: Row = [song, sale[1], pick(edit rng, ["0", "10", "10", "25"])]
    changes.push(owner + random_scope(edit rng) + period)
  }

  changes
}

// The registers have most rows in common, or they would seldom agree on anything. The sales are any
// that the program accepts.
fn random_inputs(seed: Int) -> Inputs {
  var rng = random.new(u64(seed))
  common = random_claims(edit rng, 8)
  var first = common + random_claims(edit rng, 2)
  var second = random_claims(edit rng, 2) + common
  var sales = List<Row>()
  for sale in random_sales(edit rng) {
    if mistake_in(sales + [sale]) is none { sales.push(sale) }
  }

  var earnings = List<Row>()
  for _ in 0..20 {
    amount = pick(edit rng, ["0", "0.01", "0.07", "1", "999.99"])
    place: Row = [pick(edit rng, songs), pick(edit rng, kinds), pick(edit rng, countries)]
    earnings.push(place + [pick(edit rng, dates), amount])
  }

  for sale in sales {
    if rng.below(4) != 0 { continue }
    changes = random_changes(edit rng, sale)
    if rng.below(4) != 0 { first.extend(changes) }
    if rng.below(4) != 0 { second.extend(changes) }
  }

  Inputs { first, second, sales, earnings }
}

fn mistake_in(rows: [Row], names: Spellings = Spellings()) -> Text? {
  _ = sales_in(lines_of(rows), names) catch e { return e.message }
  none
}

// Returns each result file's rows, without its header.
fn results_of(
  inputs: Inputs,
  paid: List<Row>? = none,
  names: Spellings = Spellings(),
) -> Map<Text, List<Row>> {
  earnings = earnings_in(lines_of(inputs.earnings))
  built = build(
    register_in(lines_of(inputs.first), names),
    register_in(lines_of(inputs.second), names),
    sales_in(lines_of(inputs.sales), names),
    Books { earnings, paid: paid.map(given => paid_in(lines_of(given), earnings, names)) },
  )

  var results = Map<Text, List<Row>>()
  for file in built.files { results[file.name] = csv.rows(file.text, ',')[1..] }
  results
}

fn is_in_conflict(row: Row, point: Point) -> Bool {
  row[1] == point.song and applies(row[4..], point)
}

fn check_point(inputs: Inputs, results: Map<Text, List<Row>>, point: Point) {
  verdict = model.verdict_at(inputs, point)
  agreed = results["agreed.csv"].filter(row => row[0] == point.song and applies(row[3..], point))
  var expected_agreed = List<(Text, Int)>(), expected_shares = List<Text>()
  for at, name in publishers {
    if verdict.agreed[at] > 0 { expected_agreed.push((name, verdict.agreed[at])) }
    (first, second) = (verdict.first[at], verdict.second[at])
    if max(first, second) > verdict.agreed[at] { expected_shares.push(versus(name, first, second)) }
  }

  expect agreed.map(row => (row[1], share_in(row[2]))) == expected_agreed

  conflicts = results["conflicts.csv"].filter(row => is_in_conflict(row, point))
  expect conflicts.size == if verdict.is_over or verdict.first != verdict.second { 1 } else { 0 }
  if verdict.is_over {
    expected_shares.push(versus("in all", verdict.first.sum(), verdict.second.sum()))
  }

  for row in conflicts {
    expect row[2] == if verdict.is_over { "over 100%" } else { "shares differ" }
    expect share_in(row[3]) == verdict.contested
    expect row[8] == expected_shares.join(" | ")
  }
}

fn versus(name: Str, first: Int, second: Int) -> Text {
  "{name} {F64(first) / 10_000.0}% vs {F64(second) / 10_000.0}%"
}

// Adds up the last cell of the rows that begin with these cells.
fn cents_under(rows: [Row], cells: [Text]) -> Int {
  rows.filter(row => row[..cells.size] == cells).sum(row => cents_in(row[row.size - 1]))
}

fn check_money(inputs: Inputs, results: Map<Text, List<Row>>, song: Text) {
  (payable, held) = (results["payable.csv"], results["held.csv"])
  expect cents_under(payable, [song]) + cents_under(held, [song])
    == cents_under(inputs.earnings, [song])
  for at, name in publishers {
    expect cents_under(payable, [song, name])
      == cents_due(inputs, song, (_, verdict) => verdict.agreed[at])
  }

  expect cents_under(held, [song, "unclaimed"])
    == cents_due(inputs, song, (_, verdict) => verdict.unclaimed)
  for row in results["conflicts.csv"] {
    if row[1] != song { continue }
    due = cents_due(inputs, song, (point, verdict) => {
      if is_in_conflict(row, point) { verdict.contested } else { 0 }
    })

    expect cents_under(held, [song, row[2], row[0]]) == due
  }
}

test "agreed shares and conflicts match the model at every point" {
  set_time_limit(120s)
  inputs = random_inputs(each(0..200))
  results = results_of(inputs)
  for song in songs {
    for right in kinds {
      for country in countries {
        for date in dates {
          check_point(inputs, results, Point { song, right, country, date })
        }
      }
    }
  }
}

test "paid and held amounts match the model" {
  set_time_limit(120s)
  inputs = random_inputs(each(0..200))
  results = results_of(inputs)
  for song in songs { check_money(inputs, results, song) }
}

test "conflicts are numbered in order of song and date, and each amount has one row" {
  results = results_of(random_inputs(each(0..200)))
  conflicts = results["conflicts.csv"]
  expect conflicts.map(row => row[0]) == List.filled_by(conflicts.size, at => "{at + 1}")
  expect conflicts.map(row => (row[1], row[6])).is_sorted()
  for name in ["payable.csv", "held.csv"] {
    written = results[name]
    expect written.all(row => cents_in(row[row.size - 1]) > 0)
    expect Set.of(written.map(row => row[..row.size - 1].join(","))).size == written.size
  }
}

test "the order of a register's rows, and of the earnings, changes nothing" {
  inputs = random_inputs(each(0..200))
  reversed = Inputs {
    ..inputs,
    first: inputs.first.reversed(),
    second: inputs.second.reversed(),
    earnings: inputs.earnings.reversed(),
  }

  expect results_of(reversed) == results_of(inputs)
}

// What's wrong with the first row that clashes with an earlier one.
fn first_clash(rows: [Row]) -> Text? {
  for at, row in rows {
    if rows[..at].any(earlier => model.is_sold_twice(earlier, row)) {
      return "the seller has already sold this to another buyer on the same day, on line {at + 2}"
    }

    if rows[..at].any(earlier => model.is_bought_after_selling(earlier, row)) {
      return "{row[2]} sells and then buys the same thing on one day, on line {at + 2}"
    }
  }

  none
}

test "sales are refused just if something is sold twice, or sold and then bought, on one day" {
  var rng = random.new(u64(each(0..1000)))
  rows = random_sales(edit rng)
  expect mistake_in(rows) == first_clash(rows)
  if first_clash(rows) is not none { return }

  read_back = sales_in(lines_of(rows)).listed.map(sale => {
    date = time.Date.from_day_number(sale.day).text()
    deal: Row = [date, sale.seller, sale.buyer, sale.song else ""]
    deal + [sale.rights.text(), sale.territories.text()]
  })

  for right in kinds {
    for country in countries {
      expect deals_of(read_back, right, country) == deals_of(rows, right, country)
    }
  }
}

// The date, seller, buyer and song of each sale of this right and country, in order. Repeating a
// sale at once moves nothing.
fn deals_of(rows: [Row], right: Text, country: Text) -> List<Row> {
  var deals = List<Row>()
  for row in rows {
    point = Point { song: row[3], right, country, date: row[0] }
    if applies([row[4], row[5], "", ""], point) { deals.push(copy row[..4]) }
  }

  deals.dedup()
  deals
}

// True if some owner would change if each seller's catalog were sold before its songs on a day.
fn is_order_telling(inputs: Inputs) -> Bool {
  listed = Inputs { ..inputs, sales: inputs.sales.sorted_by(row => row[1][..]) }
  catalog_first = Inputs {
    ..inputs,
    sales: inputs.sales.sorted_by(row => (row[1][..], row[3][..])),
  }

  songs.any(song => kinds.any(right => countries.any(country => {
    point = Point { song, right, country, date: dates[6] }
    model.verdict_at(listed, point) != model.verdict_at(catalog_first, point)
  })))
}

// The tests above would still pass if a change to the generator lost these cases.
test "many generated inputs have a song that's sold just before the rest of a catalog" {
  expect List.filled_by(200, seed => random_inputs(seed)).count(is_order_telling) >= 10
}

// True if this holds of some song, right and country that the sale covers.
fn is_anywhere_in(sale: Row, holds: fn(Point) -> Bool) -> Bool {
  songs.any(song => kinds.any(right => countries.any(country => {
    point = Point { song, right, country, date: sale[0] }
    (sale[3] == "" or sale[3] == song)
      and applies([sale[4], sale[5], "", ""], point)
      and holds(point)
  })))
}

fn has_partial_sale(inputs: Inputs) -> Bool {
  inputs.sales.any(
    sale => is_anywhere_in(sale, point => shows_part_kept(inputs.first, sale, point))
  )
}

test "many generated inputs have a seller that kept a part" {
  expect List.filled_by(200, seed => random_inputs(seed)).count(has_partial_sale) >= 50
}

// agreed.csv has a register's columns, and shows every sale but some partial ones. It may not show
// the buyer's share rising, say if that was sold on the same day.
test "sales change nothing in registers that already show them" {
  inputs = random_inputs(each(0..400))
  current = results_of(inputs)["agreed.csv"]
  shown = inputs.sales.filter(sale => not is_anywhere_in(sale, point => {
    shows_part_kept(inputs.first, sale, point)
      and shows_part_kept(inputs.second, sale, point)
      and not shows_part_kept(current, sale, point)
  }))

  again = results_of(Inputs { ..inputs, first: current, second: current, sales: shown })
  unsold = results_of(Inputs { ..inputs, first: current, second: current, sales: [] })
  expect again["payable.csv"] == unsold["payable.csv"]
  expect again["agreed.csv"] == unsold["agreed.csv"]
}

// Some of what's payable, and a few payments and refunds. Fir and Gone are in no other input.
fn random_paid(seed: Int, payable: [Row]) -> List<Row> {
  var rng = random.new(u64(seed))
  var paid = payable.filter(_ => rng.below(3) > 0)
  for _ in 0..rng.below(5) {
    song = if rng.below(10) == 0 { Text("Gone") } else { pick(edit rng, songs) }
    name = pick(edit rng, publishers + ["Fir"])
    amount = pick(edit rng, ["0", "0.01", "0.01", "1", "250", "999.99", "-0.01"])
    paid.push([song, name, amount])
    if rng.below(4) == 0 { paid.push([song, name, model.dollars(-cents_in(amount))]) }
  }

  rng.shuffle(edit paid)
  paid
}

test "the account matches the model, and changes no other result" {
  seed = each(0..300)
  inputs = random_inputs(seed)
  var expected = results_of(inputs)
  paid = random_paid(seed, expected["payable.csv"])
  if model.is_paid_refused(paid, inputs.earnings) {
    expect results_of(inputs, paid) fails records.Mistake { .. }
    return
  }

  account = model.account_of(expected["payable.csv"], paid)
  expected["payments.csv"] = account.payments
  expected["adjustments.csv"] = account.adjustments
  expected["paid.csv"] = account.paid
  expect results_of(inputs, paid) == expected
}

test "many generated paid files are refused, and many leave money both due and overpaid" {
  var refused = 0, mixed = 0
  for seed in 0..300 {
    inputs = random_inputs(seed)
    payable = results_of(inputs)["payable.csv"]
    paid = random_paid(seed, payable)
    if model.is_paid_refused(paid, inputs.earnings) {
      refused += 1
      continue
    }

    payments = model.account_of(payable, paid).payments
    if payments.any(row => row[3] != "0.00") and payments.any(row => row[4] != "0.00") {
      mixed += 1
    }
  }

  expect refused >= 30 and mixed >= 30
}

// Each month has more earnings, and other registers and sales. `sent` is the bank's own record.
test "over many months, a publisher is sent the most that was ever payable to it, and no more" {
  seed = each(0..50)
  var earnings = List<Row>(), paid = List<Row>()
  var sent = Map.of(publishers, name => (name, 0)), most_payable = copy sent
  for month in 0..5 {
    latest = random_inputs(seed * 5 + month)
    earnings.extend(latest.earnings[..6])
    inputs = Inputs { ..latest, earnings }
    results = results_of(inputs, paid)
    for row in results["payments.csv"] { sent[row[0]] += cents_in(row[3]) }
    for name in publishers {
      payable = songs.sum(song => cents_under(results["payable.csv"], [song, name]))
      most_payable[name] = max(most_payable[name], payable)
    }

    expect sent == most_payable

    paid = results["paid.csv"]
    rerun = results_of(inputs, paid)
    expect rerun["payments.csv"].map(row => (row[0], row[3], row[4]))
      == results["payments.csv"].map(row => (row[0], Text("0.00"), row[4]))
    expect rerun["paid.csv"] == paid
  }
}

// Two of the spellings are songs' titles too.
const other_spellings: List<Row> = [
  ["Ash Ltd", "Ash"],
  ["Rain", "Ash"],
  ["ELM", "Elm"],
  ["Elm", "Elm"],
  ["Dust", "Oak"],
]

// Gives each publisher in these columns any one of its spellings.
fn respelled(edit rng: random.Rng, take rows: List<Row>, columns: [Size]) -> List<Row> {
  for edit row in rows {
    for at in columns {
      others = other_spellings.filter(listed => listed[1] == row[at]).map(listed => listed[0])
      row[at] = pick(edit rng, others + [row[at]])
    }
  }

  rows
}

test "listed spellings give the results of files that were corrected by hand" {
  seed = each(0..200)
  var rng = random.new(u64(seed))
  corrected = random_inputs(seed)
  received = Inputs {
    ..corrected,
    first: respelled(edit rng, corrected.first, [1]),
    second: respelled(edit rng, corrected.second, [1]),
    sales: respelled(edit rng, corrected.sales, [1, 2]),
  }

  paid = random_paid(seed, results_of(corrected)["payable.csv"])
  paid_as_received = respelled(edit rng, paid, [1])
  names = spellings_in(lines_of(other_spellings))
  if model.is_paid_refused(paid, corrected.earnings) {
    expect results_of(received, paid_as_received, names) fails records.Mistake { .. }
    expect results_of(received, none, names) == results_of(corrected)
  } else {
    expect results_of(received, paid_as_received, names) == results_of(corrected, paid)
  }
}

test "sales clash under listed spellings just as they would if corrected by hand" {
  var rng = random.new(u64(each(0..300)))
  rows = random_sales(edit rng)
  expect mistake_in(respelled(edit rng, rows, [1, 2]), spellings_in(lines_of(other_spellings)))
    == first_clash(rows)
}

test "every short names file is refused or read as the model says" {
  rows: List<Row> =
    List.filled_by(each(0..=3), _ => [publishers[each(0..3)], publishers[each(0..3)]])
  if model.is_names_refused(rows) {
    expect spellings_in(lines_of(rows)) fails records.Mistake { .. }
    return
  }

  for name in publishers {
    expected = if rows.first_where(row => row[0] == name) is some(row) { row[1] } else { name }
    expect spellings_in(lines_of(rows)).publisher_of(name) == expected
  }
}
