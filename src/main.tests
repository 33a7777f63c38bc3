// These tests run the real main on a simulated machine.
import random
import server/scenarios {
  CommandResult, check_all_or_nothing, check_concurrent, read_file, run_command, write_file,
}
import ./model { Inputs, Row }
import ./sample_files { FileKind, file_text, lines_of }

// The machine starts with no files.
pub fn with_tool(scene: fn()) { scenarios.run(main, autostart: false, scene) }

pub fn write_input(name: Str, kind: FileKind, rows: [Text]) {
  write_file(name, file_text(kind, rows))
}

pub const first_register: List<Text> = [
  "Rain,Ash,50,all,WORLD,2020-01-01,",
  "Rain,Elm,50,all,WORLD,2020-01-01,",
]

const second_register: List<Text> = [
  "Rain,Ash,50,all,WORLD,2020-01-01,",
  "Rain,Elm,50,all,WORLD except US CA,2020-01-01,",
  "Rain,Oak,50,all,US CA,2020-01-01,",
  "Dust,Oak,12.5,sync,GB,,2021-12-31",
]

pub const earned_lines: List<Text> = [
  "Rain,performance,GB,2024-03-01,100.01",
  "Rain,mechanical,us,2024-03-01,40",
  "Dust,sync,GB,2021-12-31,8.00",
  "Unknown,sync,GB,2024-03-01,3.50",
]

// The registers disagree about a part of Rain, and only b.csv has Dust.
pub fn with_conflicts(scene: fn()) {
  with_tool(() => {
    write_input("a.csv", :register, first_register)
    write_input("b.csv", :register, second_register)
    write_input("earnings.csv", :earnings, earned_lines)
    scene()
  })
}

// Returns a result file's rows, without its header.
pub fn rows_of(name: Str) -> List<Text> {
  text = read_file("out/{name}") else panic("{name} was written")
  text.lines()[1..].map(line => Text(line))
}

pub fn refusal(exit_code: u8, message: Str) -> CommandResult {
  CommandResult { exit_code, stderr: "who-owns: {message}\n" }
}

test "a bad or missing input writes nothing" with scenarios {
  with_conflicts(() => {
    write_input("bad.csv", :register, first_register + ["Rain,Oak,-5,all,US,,"])
    expect run_command("a.csv bad.csv --out out")
      == refusal(1, "bad.csv: share: can't be negative, on line 4")
    expect run_command("a.csv gone.csv --out out") == refusal(2, "gone.csv: no such file or folder")
    expect run_command("a.csv --out out").exit_code == 2
    expect read_file("out/agreed.csv") is none
  })
}

test "earlier results and inputs are never overwritten" with scenarios {
  with_conflicts(() => {
    expect run_command("a.csv a.csv --out out").exit_code == 0
    expect run_command("a.csv b.csv --out out") == refusal(3, "can't create out: it already exists")
    expect rows_of("conflicts.csv").is_empty()
    expect run_command("a.csv b.csv --out a.csv").exit_code == 3
    expect read_file("a.csv") == file_text(:register, first_register)
  })
}

test "whatever fails, the results are all there or not there at all" with scenarios {
  set_time_limit(120s)
  with_conflicts(() => check_all_or_nothing("a.csv b.csv --earnings earnings.csv --out out"))
}

test "whatever fails, the account of what's paid is saved with the other results" with scenarios {
  set_time_limit(120s)
  with_months(
    () => check_all_or_nothing("a.csv b.csv --earnings jan.csv --paid none.csv --out out")
  )
}

test "a sale with an unknown seller or song gets a warning" with scenarios {
  with_conflicts(() => {
    write_input("sales.csv", :sales, [
      "2021-01-01,ELM,Fir,,all,US", "2022-01-01,Fir,Oak,Rian,all,US",
    ])
    result = run_command("a.csv b.csv --sales sales.csv --out out")
    expect result.exit_code == 0
    expect result.stderr.lines() == [
      "who-owns: warning: neither register has the seller ELM",
      "who-owns: warning: neither register has the sold song Rian",
    ]
  })
}

test "two runs at once never mix their results" with scenarios {
  with_conflicts(() => {
    check_concurrent(
      "a.csv b.csv --earnings earnings.csv --out out",
      "a.csv a.csv --out out",
      busy: ["can't create out"],
    )
  })
}

// Changes one byte of an input, or cuts it short there.
test "a damaged file is used or refused, and never crashes the program" (
  file_index: u8,
  position: u16,
  new_byte: u8?,
  has_paid: Bool,
  has_names: Bool,
) with scenarios {
  with_conflicts(() => {
    write_input("sales.csv", :sales, ["2023-07-01,Elm,Oak,Rain,all,US CA"])
    write_input("paid.csv", :paid, ["Rain,Ash,80.00", "Rain,Ash,-5", "Rain,'=Fir,1.50"])
    write_input("names.csv", :names, ["=Fir,Ash", "Ash,Ash", "El,Oak"])
    name = ["b.csv", "sales.csv", "earnings.csv", "paid.csv", "names.csv"][file_index % 5]
    var bytes = (read_file(name) else panic("that's an input")).into_bytes()
    at = Int(position) % bytes.size
    if new_byte is some(byte) { bytes[at] = byte } else { bytes.truncate(at) }
    write_file(name, bytes)

    paid = if has_paid or name == "paid.csv" { "--paid paid.csv " } else { "" }
    names = if has_names or name == "names.csv" { "--names names.csv " } else { "" }
    result =
      run_command("a.csv b.csv --sales sales.csv --earnings earnings.csv {paid}{names}--out out")
    if bytes.utf8() is none { expect result.exit_code == 2 } else { expect result.exit_code <= 1 }
    expect (read_file("out/payable.csv") is not none) == (result.exit_code == 0)
  })
}

test "an option that's given twice is refused, so no file is left out" with scenarios {
  with_conflicts(() => {
    write_input("sales.csv", :sales, ["2023-07-01,Elm,Oak,,all,US CA"])
    write_input("later.csv", :sales, ["2024-01-01,Ash,Oak,,all,WORLD"])
    (option, again) =
      each(("--paid", "b.csv"), ("--sales", "later.csv"), ("--names", "b.csv"), ("--out", "new"))
    once =
      "a.csv b.csv --sales sales.csv --names a.csv --earnings earnings.csv --paid a.csv --out out"
    expect run_command("{once} {option} {again}")
      == refusal(2, "{option} was given twice (see --help)")
    expect read_file("out/agreed.csv") is none
  })
}

test "--paid is refused without --earnings" with scenarios {
  with_conflicts(() => {
    write_input("paid.csv", :paid, [])
    expect run_command("a.csv b.csv --paid paid.csv --out out")
      == refusal(2, "--paid needs --earnings (see --help)")
    expect read_file("out/agreed.csv") is none
  })
}

// Rain is in conflict in a.csv until b.csv corrects it, and s.csv has a sale that's reported late.
pub fn with_months(scene: fn()) {
  dust: List<Text> = ["Dust,Ash,50,all,WORLD,,", "Dust,Elm,50,all,WORLD,,"]
  with_tool(() => {
    write_input("a.csv", :register, ["Rain,Ash,100,all,WORLD,,"] + dust)
    write_input("b.csv", :register, ["Rain,Ash,60,all,WORLD,,", "Rain,Elm,40,all,WORLD,,"] + dust)
    write_input("s.csv", :sales, ["2024-01-01,Ash,Elm,Rain,all,WORLD"])
    write_input("jan.csv", :earnings, [
      "Rain,performance,US,2024-01-31,1000.00", "Dust,performance,US,2024-01-31,200.01",
    ])
    write_input("feb.csv", :earnings, ["Dust,mechanical,GB,2024-02-29,100.01"])
    write_input("mar.csv", :earnings, ["Dust,performance,US,2024-03-31,400.00"])
    write_input("none.csv", :paid, [])
    scene()
  })
}

pub fn printed(lines: [Str]) -> CommandResult { CommandResult { stdout: lines.join("\n") + "\n" } }

// The registers differ only in that b.csv has Ash Ltd for Rain.
fn with_spellings(scene: fn()) {
  register: List<Text> = [
    "Rain,Ash,60,all,WORLD,,", "Rain,Elm,40,all,WORLD,,", "Dust,Ash,100,all,WORLD,,",
  ]
  with_tool(() => {
    write_input("a.csv", :register, register)
    write_input("b.csv", :register, register.map(row => row.replace("Rain,Ash", "Rain,Ash Ltd")))
    write_input("e.csv", :earnings, [
      "Rain,performance,US,2024-01-31,1000.00", "Dust,performance,US,2024-01-31,200.00",
    ])
    write_input("n.csv", :names, ["Ash Ltd,Ash"])
    scene()
  })
}

test "a listed spelling is read as its publisher, in either register" with scenarios {
  with_spellings(() => {
    registers = each("a.csv b.csv", "b.csv a.csv")
    expect run_command("{registers} --names n.csv --earnings e.csv --out out")
      == printed(["2 songs, 0 conflicts", "earned 1200.00 = payable 1200.00 + held 0.00"])
    expect rows_of("agreed.csv")
      == ["Dust,Ash,100,all,WORLD,,", "Rain,Ash,60,all,WORLD,,", "Rain,Elm,40,all,WORLD,,"]
    expect rows_of("payable.csv") == ["Dust,Ash,200.00", "Rain,Ash,600.00", "Rain,Elm,400.00"]
  })
}

test "spellings that match no whole name change nothing" with scenarios {
  with_spellings(() => {
    rows: List<Text> = each([], ["ash ltd,Ash", "Ltd,Ash", "Oak Songs,Oak"])
    write_input("n.csv", :names, rows)
    expect run_command("a.csv b.csv --names n.csv --earnings e.csv --out out")
      == printed(["2 songs, 1 conflict", "earned 1200.00 = payable 600.00 + held 600.00"])
  })
}

test "a seller and a buyer are read as their publishers, and get no warning" with scenarios {
  with_spellings(() => {
    write_input("a.csv", :register, ["Rain,Ash,100,all,WORLD,,"])
    write_input("b.csv", :register, [
      "Rain,Ash Ltd,100,all,WORLD,,2023-12-31",
      "Rain,Oak,100,all,WORLD,2024-01-01,",
    ])
    write_input("s.csv", :sales, ["2024-01-01,ASH MUSIC,Oak Songs,,all,WORLD"])
    write_input("e.csv", :earnings, [
      "Rain,sync,US,2023-12-31,30.00", "Rain,sync,US,2024-01-01,70.00",
    ])
    write_file(
      "n.csv",
      "publisher,note,spelling\nAsh,,Ash Ltd\nAsh,on contracts, ASH MUSIC \nOak,,Oak Songs",
    )
    expect run_command("a.csv b.csv --sales s.csv --names n.csv --earnings e.csv --out out")
      == printed(["1 song, 0 conflicts", "earned 100.00 = payable 100.00 + held 0.00"])
    expect rows_of("payable.csv") == ["Rain,Ash,30.00", "Rain,Oak,70.00"]
  })
}

test "claims under two spellings add up, and songs keep their names" with scenarios {
  with_spellings(() => {
    common: List<Text> = [
      "Rain,Elm,40,all,WORLD,,",
      "Ash,Ash,50,all,WORLD,,",
      "Ash,Ash Ltd,50,all,WORLD,,",
      "Ash Ltd,Elm,100,all,WORLD,,",
    ]
    write_input(
      "a.csv",
      :register,
      common + ["Rain,Ash,30,all,WORLD,,", "Rain,Ash Ltd,30,all,WORLD,,"],
    )
    write_input("b.csv", :register, common + ["Rain,Ash Ltd,50,all,WORLD,,"])
    write_input("e.csv", :earnings, [
      "Rain,performance,US,2024-01-31,1000.00",
      "Ash,print,GB,2024-01-31,0.03",
      "Ash Ltd,print,GB,2024-01-31,5.00",
    ])
    write_input("n.csv", :names, ["Ash Ltd,Ash", "Ash,Ash", "Ash Ltd,Ash"])
    expect run_command("a.csv b.csv --names n.csv --earnings e.csv --out out")
      == printed(["3 songs, 1 conflict", "earned 1005.03 = payable 905.03 + held 100.00"])
    expect rows_of("conflicts.csv") == ["1,Rain,shares differ,10,all,WORLD,,,Ash 60% vs 50%"]
    expect rows_of("payable.csv")
      == ["Ash,Ash,0.03", "Ash Ltd,Elm,5.00", "Rain,Ash,500.00", "Rain,Elm,400.00"]
  })
}

test "a bad or missing names file writes nothing" with scenarios {
  with_spellings(() => {
    (rows, message) = each(
      (
        "Timber,Ash\nAsh Ltd,Ash\nTimber,Elm",
        "Timber is a spelling of both Ash and Elm, on line 4",
      ),
      ("Timber,Ash\nAsh Ltd,Timber", "Timber is both a publisher and a spelling of Ash, on line 3"),
      ("Ash Ltd,", "publisher: can't be blank, on line 2"),
    )
    write_input("n.csv", :names, rows.lines().map(row => Text(row)))
    expect run_command("a.csv b.csv --names n.csv --out out") == refusal(1, "n.csv: {message}")
    expect run_command("a.csv b.csv --names gone.csv --out out")
      == refusal(2, "gone.csv: no such file or folder")
    expect read_file("out/agreed.csv") is none
  })
}

test "a sale between two spellings of one publisher is refused" with scenarios {
  with_spellings(() => {
    write_input("s.csv", :sales, ["2024-01-01,{each("Ash Ltd,Ash", "Ash,Ash Ltd")},,all,WORLD"])
    expect run_command("a.csv b.csv --sales s.csv --names n.csv --out out")
      == refusal(1, "s.csv: the seller is also the buyer, on line 2")
    expect read_file("out/agreed.csv") is none
  })
}

test "what was paid under a spelling isn't due again once that's listed" with scenarios {
  with_spellings(() => {
    write_input("none.csv", :paid, [])
    expect run_command("b.csv b.csv --earnings e.csv --paid none.csv --out one").exit_code == 0
    expect read_file("one/paid.csv")
      == file_text(:paid, ["Dust,Ash,200.00", "Rain,Ash Ltd,600.00", "Rain,Elm,400.00"]) + "\n"

    expect run_command("b.csv b.csv --names n.csv --earnings e.csv --paid one/paid.csv --out out")
      == printed([
        "2 songs, 0 conflicts",
        "earned 1200.00 = payable 1200.00 + held 0.00",
        "payable 1200.00 = paid 1200.00 + due 0.00 - overpaid 0.00",
      ])
    expect rows_of("adjustments.csv").is_empty()
    expect rows_of("paid.csv") == ["Dust,Ash,200.00", "Rain,Ash,600.00", "Rain,Elm,400.00"]
  })
}

pub fn paid_warning(publisher: Str, amount: Str) -> Text {
  "who-owns: warning: neither register has the publisher {publisher}, "
    + "which has been paid {amount}\n"
}

test "an id that lost its zeros in the paid file gets a warning" with scenarios {
  with_tool(() => {
    write_input("a.csv", :register, ["Rain,00123456789,100,all,WORLD,,"])
    write_input("e.csv", :earnings, ["Rain,sync,US,2024-06-01,1000.00"])
    write_input("p.csv", :paid, ["Rain,123456789,1000.00"])
    summary = printed([
      "1 song, 0 conflicts",
      "earned 1000.00 = payable 1000.00 + held 0.00",
      "payable 1000.00 = paid 1000.00 + due 1000.00 - overpaid 1000.00",
    ])
    expect run_command("a.csv a.csv --earnings e.csv --paid p.csv --out out")
      == CommandResult { ..summary, stderr: paid_warning("123456789", "1000.00") }
  })
}

test "a buyer gets no warning, nor does one that refunded it all, and spellings add up"
    with scenarios {
  with_tool(() => {
    write_input("a.csv", :register, ["Rain,Ash,100,all,WORLD,,", "Dust,Oak,100,all,WORLD,,"])
    write_input("s.csv", :sales, ["2024-01-01,Ash,Elm,,all,WORLD"])
    write_input("n.csv", :names, ["Fir Ltd,Fir"])
    write_input("e.csv", :earnings, [
      "Rain,sync,US,2024-06-01,1000.00", "Dust,sync,US,2024-06-01,200.00",
    ])
    write_input("not-payable.csv", :paid, [
      "Rain,Elm,900.00", "Rain,Fir Ltd,25.50", "Dust,Fir,50.00", "Dust,Yew,10.00",
      "Dust,Yew,-10.00",
    ])
    summary = printed([
      "2 songs, 0 conflicts",
      "earned 1200.00 = payable 1200.00 + held 0.00",
      "payable 1200.00 = paid 975.50 + due 300.00 - overpaid 75.50",
    ])
    files = "a.csv a.csv --sales s.csv --names n.csv --earnings e.csv --paid not-payable.csv"
    expect run_command("{files} --out out")
      == CommandResult { ..summary, stderr: paid_warning("Fir", "75.50") }
  })
}

// Names that a spreadsheet or a typist could turn into one another, and one that's a song's too.
const close_names: List<Text> = ["007", "7", "Ash", "ash", "=Ash", "Ash\nLtd", "Rain"]

fn drawn_rows(edit rng: random.Rng, most: Size, row: fn(Text, Text) -> Row) -> List<Row> {
  List.filled_by(rng.below(most + 1), _ => {
    row(["Rain", "Dust"][rng.below(2)], close_names[rng.below(close_names.size)])
  })
}

test "the warnings name just the paid publishers that no register or buyer has" with scenarios {
  var rng = random.new(u64(each(0..100)))
  first = drawn_rows(edit rng, 2, (song, name) => [song, name, "50", "all", "US", "", ""])
  second = drawn_rows(edit rng, 2, (song, name) => [song, name, "0", "all", "GB", "", ""])
  bought = drawn_rows(edit rng, 1, (song, name) => ["2024-01-01", "Yew", name, song, "all", "US"])
  sold = drawn_rows(edit rng, 1, (song, name) => ["2024-01-02", name, "Fir", song, "all", "US"])
  sent = drawn_rows(edit rng, 8, (song, name) => [song, name, "1.25"])
  paid = sent + sent.filter(_ => rng.below(3) == 0).map(row => row[..2] + ["-1.25"])
  inputs = Inputs { first, second, sales: bought + sold, earnings: [] }
  expected = model.unknown_payees(inputs, paid)
    .map(row => paid_warning(row[0].replace("\n", "\\x0a"), row[1]))
  with_tool(() => {
    write_input("a.csv", :register, lines_of(first))
    write_input("b.csv", :register, lines_of(second))
    write_input("s.csv", :sales, lines_of(inputs.sales))
    write_input("p.csv", :paid, lines_of(paid))
    write_input("e.csv", :earnings, ["Rain,sync,US,2024-06-01,10", "Dust,sync,US,2024-06-01,10"])
    unpaid = run_command("a.csv b.csv --sales s.csv --earnings e.csv --out unpaid")
    result = run_command("a.csv b.csv --sales s.csv --earnings e.csv --paid p.csv --out out")
    expect result.exit_code == 0
    expect result.stderr == unpaid.stderr + expected.join("")
  })
}
