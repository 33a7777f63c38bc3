// A slow, plain version of the rules, which works on the cells of the CSV files, one country and
// one day at a time. It shares no code with the program.

pub type Row = List<Text>
type Percent = Decimal(4)
type Dollars = Decimal(2)

pub const publishers: List<Text> = ["Ash", "Elm", "Oak"]
pub const kinds: List<Text> = ["performance", "mechanical", "sync", "print"]
pub const full_share = 1_000_000

// JP stands for all the countries that no input names.
pub const countries: List<Text> = ["US", "CA", "GB", "JP"]

// Inputs only name the days from the 2nd to the 7th, so these show all that can happen.
pub const dates: List<Text> = List.filled_by(8, at => "2024-01-0{at + 1}")

pub data Inputs { first: List<Row>, second: List<Row>, sales: List<Row>, earnings: List<Row> }
pub data Point { song: Text, right: Text, country: Text, date: Text }

pub fn share_in(cell: Str) -> Int { (Percent.read(cell) else panic("that's a share")).units }
pub fn cents_in(cell: Str) -> Int { (Dollars.read(cell) else panic("that's an amount")).units }

fn includes(cell: Str, word: Str) -> Bool {
  if cell == "all" { return true }
  cell.words().has(word) != cell.starts_with("WORLD")
}

// The cells are rights, territories, from and to.
pub fn applies(cells: [Text], point: Point) -> Bool {
  includes(cells[0], point.right)
    and includes(cells[1], point.country)
    and (cells[2] == "" or cells[2] <= point.date)
    and (cells[3] == "" or point.date <= cells[3])
}

// True if a seller sells one thing to two buyers on one day. A catalog that's sold after a song is
// what was left, so those two don't clash.
pub fn is_sold_twice(earlier: Row, later: Row) -> Bool {
  earlier[..2] == later[..2]
    and earlier[2] != later[2]
    and (earlier[3] == "" or earlier[3] == later[3])
    and have_common_scope(earlier, later)
}

// True if a publisher buys some of what it sold earlier on the same day.
pub fn is_bought_after_selling(earlier: Row, later: Row) -> Bool {
  earlier[0] == later[0]
    and earlier[1] == later[2]
    and (earlier[3] == "" or later[3] == "" or earlier[3] == later[3])
    and have_common_scope(earlier, later)
}

fn have_common_scope(one: Row, other: Row) -> Bool {
  kinds.any(right => includes(one[4], right) and includes(other[4], right))
    and countries.any(country => includes(one[5], country) and includes(other[5], country))
}

// A publisher's share on each of the dates, by a register's own rows.
fn daily_shares(register: [Row], name: Text, point: Point) -> List<Int> {
  dates.map(date => {
    there = Point { ..point, date }
    register
      .filter(row => row[0] == point.song and row[1] == name and applies(row[3..], there))
      .sum(row => share_in(row[2]))
  })
}

// True if the buyer's share rises on the sale's date, and the seller's changes to more than 0.
pub fn shows_part_kept(register: [Row], sale: Row, point: Point) -> Bool {
  day = dates.find(sale[0]) else panic("that's one of the dates")
  seller = daily_shares(register, sale[1], point)
  buyer = daily_shares(register, sale[2], point)
  buyer[day] > buyer[day - 1] and seller[day] != seller[day - 1] and seller[day] > 0
}

// Returns each publisher's share in one register, after the sales.
fn shares_at(register: [Row], sales: [Row], point: Point) -> List<Int> {
  var daily = Map.of(publishers, name => (name, daily_shares(register, name, point)))
  for sale_day, date in dates {
    for sale in sales {
      if sale[0] != date or (sale[3] != "" and sale[3] != point.song) { continue }
      if not includes(sale[4], point.right) or not includes(sale[5], point.country) { continue }
      if shows_part_kept(register, sale, point) { continue }
      before = daily[sale[1]]
      for day in sale_day..dates.size {
        moved = before[sale_day..day + 1].min() else panic("there's a day")
        daily[sale[1]][day] -= moved
        daily[sale[2]][day] += moved
      }
    }
  }

  today = dates.find(point.date) else panic("that's one of the dates")
  publishers.map(name => daily[name][today])
}

// The lists have an item for each publisher.
pub data Verdict {
  first: List<Int>,
  second: List<Int>,
  is_over: Bool,
  agreed: List<Int>,
  contested: Int,
  unclaimed: Int,
}

pub fn verdict_at(inputs: Inputs, point: Point) -> Verdict {
  first = shares_at(inputs.first, inputs.sales, point)
  second = shares_at(inputs.second, inputs.sales, point)
  is_over = first.sum() > full_share or second.sum() > full_share
  agreed =
    List.filled_by(publishers.size, at => if is_over { 0 } else { min(first[at], second[at]) })
  unclaimed = if is_over { 0 } else { full_share - max(first.sum(), second.sum()) }
  Verdict {
    first,
    second,
    is_over,
    agreed,
    contested: full_share - agreed.sum() - unclaimed,
    unclaimed,
  }
}

// Adds up some share of each line of a song's earnings, and rounds the sum down to cents.
pub fn cents_due(inputs: Inputs, song: Str, share: fn(Point, Verdict) -> Int) -> Int {
  var parts = 0
  for row in inputs.earnings {
    point = Point { song: row[0], right: row[1], country: row[2], date: row[3] }
    if point.song == song {
      parts += cents_in(row[4]) * share(point, verdict_at(inputs, point))
    }
  }

  parts / full_share
}

// True if a spelling has two publishers, or a row's publisher is a spelling of some other.
pub fn is_names_refused(names: [Row]) -> Bool {
  names.any(row => names.any(other => row.has(other[0]) and other[1] != row[1]))
}

pub fn dollars(cents: Int) -> Text { Dollars.units(cents).text() }

// Adds up a song and publisher's rows of payable.csv, or of a paid file.
fn cents_of(rows: [Row], song: Text, name: Text) -> Int {
  rows.filter(row => row[0] == song and row[1] == name).sum(row => cents_in(row[2]))
}

pub fn is_paid_refused(paid: [Row], earnings: [Row]) -> Bool {
  paid.any(row => {
    cents = cents_of(paid, row[0], row[1])
    cents < 0 or cents > earnings.filter(line => line[0] == row[0]).sum(line => cents_in(line[4]))
  })
}

fn compared(payable: Int, paid: Int) -> Row {
  (short, over) = if payable > paid { (payable - paid, 0) } else { (0, paid - payable) }
  [dollars(payable), dollars(paid), dollars(short), dollars(over)]
}

// The rows of payments.csv, adjustments.csv and paid.csv.
pub data Account { payments: List<Row> = [], adjustments: List<Row> = [], paid: List<Row> = [] }

pub fn account_of(payable: [Row], paid: [Row]) -> Account {
  titles = Set.of((payable + paid).map(row => row[0])).keys().sorted()
  names = Set.of((payable + paid).map(row => row[1])).keys().sorted()
  var account = Account {}, overpaid = List<Text>()
  for name in names {
    owed = titles.sum(song => cents_of(payable, song, name))
    had = titles.sum(song => cents_of(paid, song, name))
    if owed > 0 or had > 0 { account.payments.push([name] + compared(owed, had)) }
    if had > owed { overpaid.push(name) }
  }

  for song in titles {
    for name in names {
      (owed, had) = (cents_of(payable, song, name), cents_of(paid, song, name))
      if owed != had { account.adjustments.push([song, name] + compared(owed, had)) }
      next = if overpaid.has(name) { had } else { owed }
      if next != 0 { account.paid.push([song, name, dollars(next)]) }
    }
  }

  account
}

// Each publisher that has been paid something, is in neither register and bought nothing, with its
// total.
pub fn unknown_payees(inputs: Inputs, paid: [Row]) -> List<Row> {
  var unknown = List<Row>()
  for row in account_of([], paid).payments {
    is_registered = (inputs.first + inputs.second).any(claimed => claimed[1] == row[0])
    if not is_registered and not inputs.sales.any(sale => sale[2] == row[0]) {
      unknown.push([row[0], row[2]])
    }
  }

  unknown
}
