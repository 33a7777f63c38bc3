// Whole runs that warn of names that neither register has.
import random
import server/scenarios { CommandResult, run_command }
import /src/main { paid_warning, printed, with_conflicts, with_tool, write_input }
import /src/model { Inputs, Row }
import /src/sample_files { lines_of }

test "a sale with an unknown seller or song gets a warning" with scenarios {
  with_conflicts(() => {
    write_input("sales.csv", :sales, [
      "2021-01-01,ELM,Fir,,all,US", "2022-01-01,Fir,Oak,Rian,all,US",
    ])
    result = run_command("a.csv b.csv --sales sales.csv --out out")
    expect result.exit_code == 0
    expect result.stderr.lines() == [
      "who-owns: warning: neither register has the seller ELM",
      "who-owns: warning: neither register has the sold song Rian",
    ]
  })
}

test "an id that lost its zeros in the paid file gets a warning" with scenarios {
  with_tool(() => {
    write_input("a.csv", :register, ["Rain,00123456789,100,all,WORLD,,"])
    write_input("e.csv", :earnings, ["Rain,sync,US,2024-06-01,1000.00"])
    write_input("p.csv", :paid, ["Rain,123456789,1000.00"])
    summary = printed([
      "1 song, 0 conflicts",
      "earned 1000.00 = payable 1000.00 + held 0.00",
      "payable 1000.00 = paid 1000.00 + due 1000.00 - overpaid 1000.00",
    ])
    expect run_command("a.csv a.csv --earnings e.csv --paid p.csv --out out")
      == CommandResult { ..summary, stderr: paid_warning("123456789", "1000.00") }
  })
}

test "a buyer gets no warning, nor does one that refunded it all, and spellings add up"
    with scenarios {
  with_tool(() => {
    write_input("a.csv", :register, ["Rain,Ash,100,all,WORLD,,", "Dust,Oak,100,all,WORLD,,"])
    write_input("s.csv", :sales, ["2024-01-01,Ash,Elm,,all,WORLD"])
    write_input("n.csv", :names, ["Fir Ltd,Fir"])
    write_input("e.csv", :earnings, [
      "Rain,sync,US,2024-06-01,1000.00", "Dust,sync,US,2024-06-01,200.00",
    ])
    write_input("not-payable.csv", :paid, [
      "Rain,Elm,900.00", "Rain,Fir Ltd,25.50", "Dust,Fir,50.00", "Dust,Yew,10.00",
      "Dust,Yew,-10.00",
    ])
    summary = printed([
      "2 songs, 0 conflicts",
      "earned 1200.00 = payable 1200.00 + held 0.00",
      "payable 1200.00 = paid 975.50 + due 300.00 - overpaid 75.50",
    ])
    files = "a.csv a.csv --sales s.csv --names n.csv --earnings e.csv --paid not-payable.csv"
    expect run_command("{files} --out out")
      == CommandResult { ..summary, stderr: paid_warning("Fir", "75.50") }
  })
}

// Names that a spreadsheet or a typist could turn into one another, and one that's a song's too.
const close_names: List<Text> = ["007", "7", "Ash", "ash", "=Ash", "Ash\nLtd", "Rain"]

fn drawn_rows(edit rng: random.Rng, most: Size, row: fn(Text, Text) -> Row) -> List<Row> {
  List.filled_by(rng.below(most + 1), _ => {
    row(["Rain", "Dust"][rng.below(2)], close_names[rng.below(close_names.size)])
  })
}

test "the warnings name just the paid publishers that no register or buyer has" with scenarios {
  var rng = random.new(u64(each(0..100)))
  first = drawn_rows(edit rng, 2, (song, name) => [song, name, "50", "all", "US", "", ""])
  second = drawn_rows(edit rng, 2, (song, name) => [song, name, "0", "all", "GB", "", ""])
  bought = drawn_rows(edit rng, 1, (song, name) => ["2024-01-01", "Yew", name, song, "all", "US"])
  sold = drawn_rows(edit rng, 1, (song, name) => ["2024-01-02", name, "Fir", song, "all", "US"])
  sent = drawn_rows(edit rng, 8, (song, name) => [song, name, "1.25"])
  paid = sent + sent.filter(_ => rng.below(3) == 0).map(row => row[..2] + ["-1.25"])
  inputs = Inputs { first, second, sales: bought + sold, earnings: [] }
  expected = model.unknown_payees(inputs, paid)
    .map(row => paid_warning(row[0].replace("\n", "\\x0a"), row[1]))
  with_tool(() => {
    write_input("a.csv", :register, lines_of(first))
    write_input("b.csv", :register, lines_of(second))
    write_input("s.csv", :sales, lines_of(inputs.sales))
    write_input("p.csv", :paid, lines_of(paid))
    write_input("e.csv", :earnings, ["Rain,sync,US,2024-06-01,10", "Dust,sync,US,2024-06-01,10"])
    unpaid = run_command("a.csv b.csv --sales s.csv --earnings e.csv --out unpaid")
    result = run_command("a.csv b.csv --sales s.csv --earnings e.csv --paid p.csv --out out")
    expect result.exit_code == 0
    expect result.stderr == unpaid.stderr + expected.join("")
  })
}

test "the sales' warnings come in the order listed, and then the paid file's" with scenarios {
  with_tool(() => {
    write_input("a.csv", :register, ["Rain,Ash,100,all,WORLD,,"])
    write_input("s.csv", :sales, [
      "2024-02-01,Ash,Elm,Rian,all,WORLD", "2024-01-01,ASH,Oak,,all,WORLD",
    ])
    write_input("e.csv", :earnings, ["Rain,sync,US,2024-06-01,10.00"])
    write_input("p.csv", :paid, ["Rain,Yew,5.00", "Rain,Ash,1.00"])
    summary = printed([
      "1 song, 0 conflicts",
      "earned 10.00 = payable 10.00 + held 0.00",
      "payable 10.00 = paid 6.00 + due 9.00 - overpaid 5.00",
    ])
    stderr = "who-owns: warning: neither register has the sold song Rian\n"
      + "who-owns: warning: neither register has the seller ASH\n"
      + paid_warning("Yew", "5.00")
    expect run_command("a.csv a.csv --sales s.csv --earnings e.csv --paid p.csv --out out")
      == CommandResult { ..summary, stderr }
  })
}
