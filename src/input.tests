import csv
import random
import unicode
import ./rows { payable_columns }
import ./sheets { Sheet }
import ./sample_files { FileKind, earnings_in, paid_in, register_in, sales_in, spellings_in }
import ./samples { owns, region }

fn register_mistake(row: Str) -> Text {
  _ = register_in([row]) catch e { return e.message }
  "none"
}

test "a register is read as a spreadsheet saves it" {
  text = "\u{feff}Title, Song ,Publisher,Rights,Territories,From,To,Share\r\n"
    + "Rain,T1, Ash ,all,WORLD,,,33.3333\r\n"
    + ",,,,,,,\r\n"
    + "Rain,T1,\"Elm, Inc.\",sync,\"US, CA\",1970-01-02,1970-01-02,120\r\n"
  expect read_register(text) == Map.of_pairs([
    ("T1", [owns("Ash", 33.3333), owns("Elm, Inc.", 120, region("US CA", "sync", 1, 1))]),
  ])
}

test "each mistake in a register is reported with its line" {
  expect register_mistake("T1,Ash,50,all,WORLD,2024-01-02,2024-01-01")
    == "the claim ends before it begins, on line 2"
  expect register_mistake("T1,Ash,900000000000000,all,US,,\n".repeat(2))
    == "the shares are too large to add up, on line 3"
  expect read_register("song,publisher,share\n") fails Mistake {
    message: "there's no column named rights, on line 1",
  }

  expect read_register("") fails Mistake { .. }
}

test "a bad cell is reported with its column" {
  expect register_mistake("T1, ,50,all,US,,") == "publisher: can't be blank, on line 2"
  expect register_mistake("T1,Ash,-1,all,US,,") == "share: can't be negative, on line 2"
  expect register_mistake("T1,Ash,{each("", "50%", "1.00001")},all,US,,").starts_with("share: ")
  expect register_mistake("T1,Ash,50,radio,US,,").starts_with("rights: ")
  expect register_mistake("T1,Ash,50,all,{each("", "UK")},,").starts_with("territories: ")
  expect register_mistake("T1,Ash,50,all,US,{each("2023-02-30", "1/2/23")},").starts_with("from: ")
}

test "a sale with no song is of a whole catalog" {
  listed = sales_in(["1970-01-11,Ash,Elm, ,sync,US", "1970-01-02,Elm,Oak,Rain,all,WORLD"]).listed
  expect listed.map(sale => sale.song) == [none, "Rain"]
  expect listed[0].region() == region("US", "sync", first: 10)
}

fn earnings_mistake(rows: Str) -> Text {
  _ = earnings_in([rows]) catch e { return e.message }
  "none"
}

test "earnings are whole cents, for one right in one country" {
  expect earnings_mistake("T1,Sync,us,2024-01-01,0") == "none"
  expect earnings_mistake("T1,sync,US,2024-01-01,-1") == "amount: can't be negative, on line 2"
  expect earnings_mistake("T1,sync,US,2024-01-01,{each("0.005", "", "\"1,000\"")}")
    .starts_with("amount: ")
  expect earnings_mistake("T1,all,US,2024-01-01,1").starts_with("right: ")
  expect earnings_mistake("T1,sync,WORLD,2024-01-01,1").starts_with("country: ")
  expect earnings_mistake("T1,sync,US,,1").starts_with("date: ")
  expect earnings_mistake("T1,sync,US,2024-01-01,92233720368547758.07\nT2,sync,US,2024-01-01,0.01")
    == "the amounts are too large to add up, on line 3"
}

test "columns that aren't needed may share a name" {
  other = each("name", "Name")
  text = "song,name,publisher,{other},share,rights,territories,from,to\n"
    + "T1,Rain,P1,Ash,50,all,WORLD,,"
  expect read_register(text) == Map.of_pairs([("T1", [owns("P1", 50)])])
}

// A file's columns, each with its heading and its cell in the one row.
type Columns = List<(Text, Text)>

table sample_row(kind: FileKind) -> Str {
  :register => "T1,A B,12.5,sync,US CA,2024-01-01,"
  :sales    => "2024-01-01,A B,Elm,,all,WORLD"
  :earnings => "T1,sync,US,2024-01-01,1.25"
  :paid     => "T1,'=A B,1.25"
  :names    => "A B,Ash"
}

fn FileKind.columns(self) -> Columns {
  (headings, cells) = (@header.split(',').list(), sample_row(self).split(',').list())
  List.filled_by(headings.size, at => (Text(headings[at]), Text(cells[at])))
}

type Contents =
  | register(Register)
  | sales(List<Sale>)
  | earnings(Earnings)
  | paid(List<SongAmount>)
  | names(Name)

fn FileKind.read(self, columns: Columns) -> Contents {
  var writer = csv.Writer.for_programs(',')
  writer.write_row(columns.map(column => column.0))
  writer.write_row(columns.map(column => column.1))
  text = writer.take_text()
  match self {
    :register => :register(read_register(text))
    :sales => :sales(read_sales(text).listed)
    :earnings => {
      var earnings = Earnings {}
      add_earnings(edit earnings, text)
      :earnings(earnings)
    }
    :paid => :paid(read_paid(text, ten_earned_by("T1")))
    :names => :names(read_spellings(text).publisher_of("A B"))
  }
}

fn FileKind.mistake_in(self, columns: Columns) -> Text {
  _ = @read(columns) catch e { return e.message }
  "none"
}

// There are few of these, so that they're often repeated.
const other_headings: List<Text> = ["name", "Name", "id", "", "a,b", "two\nlines"]

test "neither the order of the columns nor any others change what's read" (
  kind: FileKind,
  others: List<(u8, Text)>,
  seed: u64,
) {
  var columns = kind.columns()
  for (choice, cell) in others {
    columns.push((other_headings[Int(choice) % other_headings.size], cell))
  }

  var rng = random.new(seed)
  rng.shuffle(edit columns)
  expect kind.read(columns) == kind.read(kind.columns())
}

test "a column that's needed has to be there exactly once" {
  kind = each(FileKind.all)
  var columns = kind.columns()
  (heading, cell) = columns.remove(each(0..columns.size))
  expect kind.read(columns) fails Mistake { .. }
  expect kind.read(columns + [(heading, cell), (heading.upper_ascii(), cell)]) fails Mistake { .. }
}

// All of Unicode's white space.
const spaces: List<Char> = (
  " \t\n\u{b}\u{c}\r\u{85}\u{a0}\u{1680}\u{2000}\u{2001}\u{2002}\u{2003}"
    + "\u{2004}\u{2005}\u{2006}\u{2007}\u{2008}\u{2009}\u{200a}\u{2028}\u{2029}\u{202f}\u{205f}\u{3000}"
).char_list()

test "no kind of space around a heading or a cell changes what's read" {
  (kind, space) = (each(FileKind.all), spaces[each(0..spaces.size)])
  padded =
    kind.columns().map(((heading, cell)) => ("{space}{heading} {space}", "{space} {cell}{space}"))
  expect kind.read(padded) == kind.read(kind.columns())
}

test "no cell may be blank, except a claim's dates and a sale's song" {
  kind = each(FileKind.all)
  var columns = kind.columns()
  at = each(0..columns.size)
  heading = columns[at].0
  columns[at].1 = each("", " ", "\t\u{a0}")
  mistake = kind.mistake_in(columns)
  if heading == "from" or heading == "to" or (kind is :sales and heading == "song") {
    expect mistake == "none"
  } else if ["song", "publisher", "seller", "buyer", "spelling"].has(heading) {
    expect mistake == "{heading}: can't be blank, on line 2"
  } else {
    expect mistake.starts_with("{heading}: ")
  }
}

test "1.500, which is fifteen hundred in much of Europe, isn't read as 1.50" {
  expect earnings_mistake("T1,sync,DE,2024-01-01,1.500")
    == "amount: must be a number with at most 2 decimal places, on line 2"
}

test "a number is read exactly, and refused just if it has too many places" {
  whole = each(0, 1, 12, 100)
  fraction = List.filled_by(each(0..=6), _ => each("0", "5")).join("")
  written = if fraction.is_empty() { "{whole}" } else { "{whole}.{fraction}" }
  share = "T1,Ash,{written},all,US,,"
  amount = "T1,sync,US,2024-01-01,{written}"
  if fraction.size > 4 {
    expect register_in([share]) fails Mistake { .. }
  } else {
    expect register_in([share])["T1"][0].share.text() == "{whole}.{fraction.pad_end(4, '0')}"
  }

  if fraction.size > 2 {
    expect earnings_in([amount]) fails Mistake { .. }
  } else {
    expect earnings_in([amount]).total.text() == "{whole}.{fraction.pad_end(2, '0')}"
  }
}

test "a number with an exponent is refused" {
  expect earnings_mistake("T1,sync,US,2024-01-01,{each("1e3", "1.2E3", "1.23457E+11")}")
    .starts_with("amount: ")
}

test "a row with too few or too many cells is refused, unless it's empty" {
  expect earnings_mistake(each("T1,sync,US,2024-01-01", "T1,sync,US,2024-01-01,1,000"))
    == "a row has a different number of cells than the header, on line 2"
  expect earnings_mistake(each("  ", ",,", ",,,,,,")) == "none"
  expect read_register(",,\n\nsong\n") fails Mistake {
    message: "there's no column named publisher, on line 3",
  }
}

fn ten_earned_by(song: Name) -> Earnings {
  lines = [Earning { spot: samples.spot(), amount: 4 }, Earning { spot: samples.spot(), amount: 6 }]
  Earnings { by_song: Map.of_pairs([(song, lines), ("Other", lines)]), total: 20 }
}

// Reads a paid file for a run in which Rain earned 10.00.
fn paid_from_ten(rows: [Text], names: Spellings = Spellings()) -> List<SongAmount> {
  paid_in(rows, ten_earned_by("Rain"), names)
}

fn paid_mistake(rows: [Text]) -> Text {
  _ = paid_from_ten(rows) catch e { return e.message }
  "none"
}

fn song_amount(song: Str, publisher: Str, amount: money.Amount) -> SongAmount {
  (song, PayableRow { publisher, amount })
}

test "payments and refunds add up in any order, and only their sum is judged" {
  expect paid_from_ten([]).is_empty()
  expect paid_from_ten(["Gone,Oak,8", "Gone,Oak,-8.00"]).is_empty()
  expect paid_from_ten(["Rain,Ash,-3", "Rain,Elm,10", "Rain,Ash,12.50", "Rain,Ash,0.5"])
    == [song_amount("Rain", "Ash", 10), song_amount("Rain", "Elm", 10)]

  (most, back) = ("Rain,Ash,92233720368547758.07", "Rain,Ash,-92233720368547758.07")
  expect paid_from_ten([most, most, "Rain,Ash,1", back, back]) == [song_amount("Rain", "Ash", 1)]
}

test "a sum below 0, or above what its song earned, is refused" {
  expect paid_mistake(["Rain,Elm,5", "Rain,Ash,1", "Rain,Ash,-1.01"])
    == "Ash has refunded more than it was paid for Rain"

  (song, amount, earned) =
    each(("Rain", "10", "10.00"), ("Rain", "92233720368547758.07", "10.00"), ("Gone", "0", "0.00"))
  expect paid_mistake(["{song},Ash,{amount}", "{song},Ash,0.01"])
    == "Ash has been paid more for {song} than the {earned} that it earned. "
      + "Is an earnings file missing?"
}

test "a paid amount is as strict as an earned one, apart from its sign" {
  expect paid_from_ten([
    "Rain,Ash,{each("1.500", "-1.500", "-1e2", "(1.00)", "--1")}",
  ]) fails Mistake { message: "amount: must be a number with at most 2 decimal places, on line 2" }
}

test "a name in the paid file loses just the marks that the results would give it" {
  (cell, publisher) = each(
    ("'=Ash", "=Ash"),
    ("=Ash", "=Ash"),
    (" '-Ology ", "-Ology"),
    ("''=Ash", "'=Ash"),
    ("Ash;'@Elm", "Ash;@Elm"),
    ("'Til", "'Til"),
    ("'39", "'39"),
    ("'80s", "'80s"),
    ("''80s", "'80s"),
    ("'True", "'True"),
    ("'", "'"),
  )
  expect paid_from_ten(["Rain,{cell},1"]) == [song_amount("Rain", publisher, 1)]
}

fn check_read_back(song: Name, publisher: Name) {
  var sheet = Sheet<PayableRow>.new(payable_columns)
  sheet.add(song, [PayableRow { publisher, amount: 1 }])
  expect read_paid(sheet.into_text(), ten_earned_by(song)) == [song_amount(song, publisher, 1)]
}

const name_pieces: List<Text> = [
  "",
  "'",
  "=",
  "-",
  "+",
  "@",
  "＝",
  "5",
  "A",
  "true",
  ",",
  ";",
  "\"",
  " ",
  "\t",
  "\n",
  "\r",
  "\u{feff}",
]

test "any short name that the results write is read back as itself" {
  for first in name_pieces {
    for second in name_pieces {
      for third in name_pieces {
        name = Name.of(unicode.trim("{first}{second}{third}")) else continue
        check_read_back(name, "Ash")
        check_read_back("Rain", name)
      }
    }
  }
}

test "any song and publisher that the results write are read back" (song: [u8], publisher: [u8]) {
  check_read_back(name_from(song), name_from(publisher))
}

fn name_from(choices: [u8]) -> Name {
  chosen = choices.map(choice => name_pieces[Int(choice) % name_pieces.size])
  Name.of(unicode.trim(chosen.join(""))) else "Ash"
}

fn spellings_mistake(rows: [Text]) -> Text {
  _ = spellings_in(rows) catch e { return e.message }
  "none"
}

test "a spelling has to match the whole name, in the same case" {
  listed = spellings_in(["Ash Ltd,Ash", "Ash,Ash", "Ash Ltd,Ash", "'=Elm,Elm"])
  expect listed.publisher_of("Ash Ltd") == "Ash"
  expect listed.publisher_of("'=Elm") == "Elm"

  other: Name = each("Ash", "ash ltd", "Ltd", "Ash Ltd.", "Ash  Ltd", "=Elm")
  expect listed.publisher_of(other) == other
  expect spellings_in([]).publisher_of(other) == other
}

test "a spelling can't have two publishers" {
  expect spellings_mistake(["Timber,Ash", "Ash Ltd,Ash", "Timber,Elm"])
    == "Timber is a spelling of both Ash and Elm, on line 4"
}

test "a publisher can't be a spelling of another, whichever row comes first" {
  rows: List<Text> = ["Timber,Ash", each("Ash Ltd,Timber", "Timber,Timber")]
  expect spellings_mistake(each(rows, rows.reversed()))
    == "Timber is both a publisher and a spelling of Ash, on line 3"
  expect spellings_mistake(["Ash,Elm", "Elm,Ash"])
    == "Ash is both a publisher and a spelling of Elm, on line 3"
}

test "paid rows under a publisher's spellings add up before they're judged" {
  names = spellings_in(["Ash Ltd,Ash", "=Ash,Ash", "Rain,Elm"])
  expect paid_from_ten(["Rain,Ash Ltd,7", "Rain,Ash,-3", "Rain,'=Ash,1"], names)
    == [song_amount("Rain", "Ash", 5)]
  expect paid_from_ten(["Rain,Ash Ltd,10", "Rain,Ash,0.01"], names) fails Mistake {
    message: "Ash has been paid more for Rain than the 10.00 that it earned. "
      + "Is an earnings file missing?",
  }
}
