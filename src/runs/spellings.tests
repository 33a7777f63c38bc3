// Whole runs with a list of publishers' other spellings.
import server/scenarios { read_file, run_command, write_file }
import /src/main { printed, refusal, rows_of, with_tool, write_input }
import /src/sample_files { file_text }

// The registers differ only in that b.csv has Ash Ltd for Rain.
fn with_spellings(scene: fn()) {
  register: List<Text> = [
    "Rain,Ash,60,all,WORLD,,", "Rain,Elm,40,all,WORLD,,", "Dust,Ash,100,all,WORLD,,",
  ]
  with_tool(() => {
    write_input("a.csv", :register, register)
    write_input("b.csv", :register, register.map(row => row.replace("Rain,Ash", "Rain,Ash Ltd")))
    write_input("e.csv", :earnings, [
      "Rain,performance,US,2024-01-31,1000.00", "Dust,performance,US,2024-01-31,200.00",
    ])
    write_input("n.csv", :names, ["Ash Ltd,Ash"])
    scene()
  })
}

test "a listed spelling is read as its publisher, in either register" with scenarios {
  with_spellings(() => {
    registers = each("a.csv b.csv", "b.csv a.csv")
    expect run_command("{registers} --names n.csv --earnings e.csv --out out")
      == printed(["2 songs, 0 conflicts", "earned 1200.00 = payable 1200.00 + held 0.00"])
    expect rows_of("agreed.csv")
      == ["Dust,Ash,100,all,WORLD,,", "Rain,Ash,60,all,WORLD,,", "Rain,Elm,40,all,WORLD,,"]
    expect rows_of("payable.csv") == ["Dust,Ash,200.00", "Rain,Ash,600.00", "Rain,Elm,400.00"]
  })
}

test "spellings that match no whole name change nothing" with scenarios {
  with_spellings(() => {
    rows: List<Text> = each([], ["ash ltd,Ash", "Ltd,Ash", "Oak Songs,Oak"])
    write_input("n.csv", :names, rows)
    expect run_command("a.csv b.csv --names n.csv --earnings e.csv --out out")
      == printed(["2 songs, 1 conflict", "earned 1200.00 = payable 600.00 + held 600.00"])
  })
}

test "a seller and a buyer are read as their publishers, and get no warning" with scenarios {
  with_spellings(() => {
    write_input("a.csv", :register, ["Rain,Ash,100,all,WORLD,,"])
    write_input("b.csv", :register, [
      "Rain,Ash Ltd,100,all,WORLD,,2023-12-31",
      "Rain,Oak,100,all,WORLD,2024-01-01,",
    ])
    write_input("s.csv", :sales, ["2024-01-01,ASH MUSIC,Oak Songs,,all,WORLD"])
    write_input("e.csv", :earnings, [
      "Rain,sync,US,2023-12-31,30.00", "Rain,sync,US,2024-01-01,70.00",
    ])
    write_file(
      "n.csv",
      "publisher,note,spelling\nAsh,,Ash Ltd\nAsh,on contracts, ASH MUSIC \nOak,,Oak Songs",
    )
    expect run_command("a.csv b.csv --sales s.csv --names n.csv --earnings e.csv --out out")
      == printed(["1 song, 0 conflicts", "earned 100.00 = payable 100.00 + held 0.00"])
    expect rows_of("payable.csv") == ["Rain,Ash,30.00", "Rain,Oak,70.00"]
  })
}

test "claims under two spellings add up, and songs keep their names" with scenarios {
  with_spellings(() => {
    common: List<Text> = [
      "Rain,Elm,40,all,WORLD,,",
      "Ash,Ash,50,all,WORLD,,",
      "Ash,Ash Ltd,50,all,WORLD,,",
      "Ash Ltd,Elm,100,all,WORLD,,",
    ]
    write_input(
      "a.csv",
      :register,
      common + ["Rain,Ash,30,all,WORLD,,", "Rain,Ash Ltd,30,all,WORLD,,"],
    )
    write_input("b.csv", :register, common + ["Rain,Ash Ltd,50,all,WORLD,,"])
    write_input("e.csv", :earnings, [
      "Rain,performance,US,2024-01-31,1000.00",
      "Ash,print,GB,2024-01-31,0.03",
      "Ash Ltd,print,GB,2024-01-31,5.00",
    ])
    write_input("n.csv", :names, ["Ash Ltd,Ash", "Ash,Ash", "Ash Ltd,Ash"])
    expect run_command("a.csv b.csv --names n.csv --earnings e.csv --out out")
      == printed(["3 songs, 1 conflict", "earned 1005.03 = payable 905.03 + held 100.00"])
    expect rows_of("conflicts.csv") == ["1,Rain,shares differ,10,all,WORLD,,,Ash 60% vs 50%"]
    expect rows_of("payable.csv")
      == ["Ash,Ash,0.03", "Ash Ltd,Elm,5.00", "Rain,Ash,500.00", "Rain,Elm,400.00"]
  })
}

test "what was paid under a spelling isn't due again once that's listed" with scenarios {
  with_spellings(() => {
    write_input("none.csv", :paid, [])
    expect run_command("b.csv b.csv --earnings e.csv --paid none.csv --out one").exit_code == 0
    expect read_file("one/paid.csv")
      == file_text(:paid, ["Dust,Ash,200.00", "Rain,Ash Ltd,600.00", "Rain,Elm,400.00"]) + "\n"

    expect run_command("b.csv b.csv --names n.csv --earnings e.csv --paid one/paid.csv --out out")
      == printed([
        "2 songs, 0 conflicts",
        "earned 1200.00 = payable 1200.00 + held 0.00",
        "payable 1200.00 = paid 1200.00 + due 0.00 - overpaid 0.00",
      ])
    expect rows_of("adjustments.csv").is_empty()
    expect rows_of("paid.csv") == ["Dust,Ash,200.00", "Rain,Ash,600.00", "Rain,Elm,400.00"]
  })
}

test "a bad or missing names file writes nothing" with scenarios {
  with_spellings(() => {
    (rows, message) = each(
      (
        "Timber,Ash\nAsh Ltd,Ash\nTimber,Elm",
        "Timber is a spelling of both Ash and Elm, on line 4",
      ),
      ("Timber,Ash\nAsh Ltd,Timber", "Timber is both a publisher and a spelling of Ash, on line 3"),
      ("Ash Ltd,", "publisher: can't be blank, on line 2"),
    )
    write_input("n.csv", :names, rows.lines().map(row => Text(row)))
    expect run_command("a.csv b.csv --names n.csv --out out") == refusal(1, "n.csv: {message}")
    expect run_command("a.csv b.csv --names gone.csv --out out")
      == refusal(2, "gone.csv: no such file or folder")
    expect read_file("out/agreed.csv") is none
  })
}

test "a sale between two spellings of one publisher is refused" with scenarios {
  with_spellings(() => {
    write_input("s.csv", :sales, ["2024-01-01,{each("Ash Ltd,Ash", "Ash,Ash Ltd")},,all,WORLD"])
    expect run_command("a.csv b.csv --sales s.csv --names n.csv --out out")
      == refusal(1, "s.csv: the seller is also the buyer, on line 2")
    expect read_file("out/agreed.csv") is none
  })
}
