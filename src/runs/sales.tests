// Whole runs that follow sales.
import server/scenarios { CommandResult, read_file, run_command }
import /src/main {
  first_register, printed, refusal, rows_of, with_conflicts, with_tool, write_input,
}

// Runs the tool on files that have these rows.
fn run_on(first: [Text], second: [Text], sold: [Text], earned: [Text]) -> CommandResult {
  write_input("a.csv", :register, first)
  write_input("b.csv", :register, second)
  write_input("s.csv", :sales, sold)
  write_input("e.csv", :earnings, earned)
  run_command("a.csv b.csv --sales s.csv --earnings e.csv --out out")
}

const rain_earned = "Rain,performance,US,2024-03-01,1000.00"

const ash_to_elm = "2023-07-01,Ash,Elm,,all,WORLD"

const partly_sold: List<Text> = [
  "Rain,Ash,100,all,WORLD,,2023-06-30",
  "Rain,Ash,40,all,WORLD,2023-07-01,",
  "Rain,Elm,60,all,WORLD,2023-07-01,",
]

test "a sale settles a conflict from its date on" with scenarios {
  with_conflicts(() => {
    write_input("sales.csv", :sales, ["2023-07-01,Elm,Oak,,all,US CA"])
    expect run_command("a.csv b.csv --sales sales.csv --out out")
      == CommandResult { stdout: "2 songs, 2 conflicts\n" }
    expect rows_of("agreed.csv").has("Rain,Oak,50,all,CA US,2023-07-01,")
    expect rows_of("conflicts.csv")[1]
      == "2,Rain,shares differ,50,all,CA US,2020-01-01,2023-06-30,Elm 50% vs 0% | Oak 0% vs 50%"
  })
}

test "the first and last possible dates work like any others" with scenarios {
  with_tool(() => {
    write_input("c.csv", :register, ["Rain,Ash,100,all,US,,"])
    write_input("sales.csv", :sales, ["9999-12-31,Elm,Oak,,all,US", "0000-01-01,Ash,Elm,,all,US"])
    write_input("e.csv", :earnings, ["Rain,sync,US,0000-01-01,1", "Rain,sync,US,9999-12-31,2"])
    expect run_command("c.csv c.csv --sales sales.csv --earnings e.csv --out out").exit_code == 0
    expect rows_of("agreed.csv")
      == ["Rain,Elm,100,all,US,,9999-12-30", "Rain,Oak,100,all,US,9999-12-31,"]
    expect rows_of("payable.csv") == ["Rain,Elm,1.00", "Rain,Oak,2.00"]
  })
}

test "a sale to a buyer with no name is refused" with scenarios {
  with_tool(() => {
    register: List<Text> = ["Rain,Ash,100,all,WORLD,,"]
    expect run_on(register, register, ["2023-07-01,Ash,,,all,WORLD"], [rain_earned])
      == refusal(1, "s.csv: buyer: can't be blank, on line 2")
    expect read_file("out/agreed.csv") is none
  })
}

test "a song that's sold just before the rest of a catalog goes to its own buyer" with scenarios {
  with_tool(() => {
    write_input("c.csv", :register, first_register + ["Dust,Ash,100,all,WORLD,,"])
    write_input("sales.csv", :sales, [
      "2024-03-01,Ash,Oak,Rain,print,US", "2024-03-01,Ash,Fir,,all,WORLD",
    ])
    write_input("e.csv", :earnings, [
      "Rain,print,US,2024-02-29,2",
      "Rain,print,US,2024-03-01,20",
      "Rain,print,GB,2024-03-01,200",
      "Rain,sync,US,2024-03-01,2000",
      "Dust,print,US,2024-03-01,5",
    ])
    expect run_command("c.csv c.csv --sales sales.csv --earnings e.csv --out out").exit_code == 0
    expect rows_of("payable.csv") == [
      "Dust,Fir,5.00", "Rain,Ash,1.00", "Rain,Elm,1111.00", "Rain,Fir,1100.00", "Rain,Oak,10.00",
    ]
    expect rows_of("held.csv").is_empty()
  })
}

// Ash's two rows can't be joined, since it buys from Oak between them.
test "a seller's rows stay on either side of what it buys between them" with scenarios {
  with_tool(() => {
    second: List<Text> = [
      "Rain,Ash,50,all,US CA,,2023-12-31",
      "Rain,Oak,50,all,US,,2023-12-31",
      "Rain,Oak,50,all,CA,,",
      "Rain,Fir,50,all,CA,2024-01-01,",
      "Rain,Elm,100,all,US,2024-01-01,",
    ]
    sold: List<Text> = [
      "2024-01-01,Ash,Elm,,all,CA",
      "2024-01-01,Elm,Fir,,all,CA",
      "2024-01-01,Oak,Ash,,all,US",
      "2024-01-01,Ash,Elm,,all,US",
    ]
    earned: List<Text> = ["Rain,sync,US,2024-06-01,100.00", "Rain,sync,CA,2024-06-01,10.00"]
    expect run_on(["Rain,Ash,50,all,US CA,,", "Rain,Oak,50,all,US CA,,"], second, sold, earned)
      == printed(["1 song, 0 conflicts", "earned 110.00 = payable 110.00 + held 0.00"])
    expect rows_of("payable.csv") == ["Rain,Elm,100.00", "Rain,Fir,5.00", "Rain,Oak,5.00"]
  })
}

test "a song that's sold between a catalog's rows is followed to its last buyer" with scenarios {
  with_tool(() => {
    stale: List<Text> = ["Rain,Ash,100,all,US CA,,", "Dust,Ash,100,all,US CA,,"]
    current: List<Text> = [
      "Rain,Ash,100,all,US CA,,2023-12-31",
      "Dust,Ash,100,all,US CA,,2023-12-31",
      "Rain,Elm,100,all,CA,2024-01-01,",
      "Rain,Fir,100,all,US,2024-01-01,",
      "Dust,Elm,100,all,US CA,2024-01-01,",
    ]
    sold: List<Text> = [
      "2024-01-01,Ash,Elm,,all,CA",
      "2024-01-01,Ash,Oak,Rain,all,US",
      "2024-01-01,Ash,Elm,,all,US",
      "2024-01-01,Oak,Fir,,all,US",
    ]
    earned: List<Text> = [
      "Rain,sync,US,2024-06-01,100.00",
      "Rain,sync,CA,2024-06-01,20.00",
      "Dust,sync,US,2024-06-01,3.00",
    ]
    expect run_on(stale, current, sold, earned)
      == printed(["2 songs, 0 conflicts", "earned 123.00 = payable 123.00 + held 0.00"])
    expect rows_of("payable.csv") == ["Dust,Elm,3.00", "Rain,Elm,20.00", "Rain,Fir,100.00"]
  })
}

test "a second buyer is refused on its own line, wherever the first one's rows are" with scenarios {
  with_tool(() => {
    write_input("a.csv", :register, ["Rain,Ash,50,all,WORLD,,", "Rain,Yew,50,all,WORLD,,"])
    write_input("s.csv", :sales, [
      "2024-01-01,Ash,Elm,,all,US",
      "2024-01-01,Yew,Fir,,all,WORLD",
      "2024-01-01,Ash,Elm,,all,CA",
      "2024-01-01,Ash,Oak,Rain,sync,GB",
      "2024-01-01,Ash,Oak,Rain,sync,CA",
    ])
    message = "the seller has already sold this to another buyer on the same day"
    expect run_command("a.csv a.csv --sales s.csv --out out")
      == refusal(1, "s.csv: {message}, on line 6")
    expect read_file("out/agreed.csv") is none
  })
}

// Elm's new share starts on the day that it sold its old catalog, so Oak would be paid for it.
test "a publisher that sells and then buys on one day is refused" with scenarios {
  with_tool(() => {
    register: List<Text> = [
      "Rain,Ash,100,all,WORLD,,2023-06-30", "Rain,Elm,100,all,WORLD,2023-07-01,",
    ]
    sold: List<Text> = ["2023-07-01,Elm,Oak,,all,WORLD", "2023-07-01,Ash,Elm,,all,WORLD"]
    expect run_on(register, register, sold, [rain_earned])
      == refusal(1, "s.csv: Elm sells and then buys the same thing on one day, on line 3")
    expect read_file("out/agreed.csv") is none
  })
}

test "a publisher may sell one song and then buy another on one day" with scenarios {
  with_tool(() => {
    stale: List<Text> = ["Rain,Ash,100,all,WORLD,,", "Dust,Elm,100,all,WORLD,,"]
    current: List<Text> = [
      "Rain,Ash,100,all,WORLD,,2023-06-30",
      "Rain,Elm,100,all,WORLD,2023-07-01,",
      "Dust,Elm,100,all,WORLD,,2023-06-30",
      "Dust,Oak,100,all,WORLD,2023-07-01,",
    ]
    sold: List<Text> = ["2023-07-01,Elm,Oak,Dust,all,WORLD", "2023-07-01,Ash,Elm,Rain,all,WORLD"]
    expect run_on(stale, current, sold, [rain_earned, "Dust,performance,US,2024-03-01,50.00"])
      == CommandResult {
        stdout: "2 songs, 0 conflicts\nearned 1050.00 = payable 1050.00 + held 0.00\n",
      }

    expect rows_of("payable.csv") == ["Dust,Oak,50.00", "Rain,Elm,1000.00"]
  })
}

test "a seller is paid the part that both registers show it kept" with scenarios {
  with_tool(() => {
    earned = "Rain,performance,US,2024-03-01,1000.01"
    expect run_on(partly_sold, partly_sold, [ash_to_elm], [earned]) == CommandResult {
      stdout: "1 song, 0 conflicts\nearned 1000.01 = payable 1000.00 + held 0.01\n",
    }

    expect rows_of("payable.csv") == ["Rain,Ash,400.00", "Rain,Elm,600.00"]
  })
}

test "a part that just one register shows as kept is held" with scenarios {
  with_tool(() => {
    expect run_on(partly_sold, ["Rain,Ash,100,all,WORLD,,"], [ash_to_elm], [rain_earned])
      == CommandResult {
        stdout: "1 song, 1 conflict\nearned 1000.00 = payable 600.00 + held 400.00\n",
      }

    expect rows_of("payable.csv") == ["Rain,Elm,600.00"]
    expect rows_of("conflicts.csv")
      == ["1,Rain,shares differ,40,all,WORLD,2023-07-01,,Ash 40% vs 0% | Elm 60% vs 100%"]
  })
}

test "a part that's kept in one country doesn't stop the sale elsewhere" with scenarios {
  with_tool(() => {
    first: List<Text> = [
      "Rain,Ash,40,all,US,2023-07-01,",
      "Rain,Elm,60,all,US,2023-07-01,",
      "Rain,Ash,100,all,WORLD except US,,",
      "Dust,Ash,100,all,WORLD,,",
    ]
    second: List<Text> = [
      "Rain,Ash,40,all,US,2023-07-01,",
      "Rain,Elm,60,all,US,2023-07-01,",
      "Rain,Ash,100,all,WORLD except US,,2023-06-30",
      "Rain,Elm,100,all,WORLD except US,2023-07-01,",
      "Dust,Ash,100,all,WORLD,,2023-06-30",
      "Dust,Elm,100,all,WORLD,2023-07-01,",
    ]
    earned: List<Text> = [
      "Rain,performance,US,2024-03-01,100.01",
      "Rain,performance,GB,2024-03-01,10.01",
      "Dust,sync,US,2024-03-01,5.01",
    ]
    expect run_on(first, second, [ash_to_elm], earned) == CommandResult {
      stdout: "2 songs, 0 conflicts\nearned 115.03 = payable 115.02 + held 0.01\n",
    }

    expect rows_of("payable.csv") == ["Dust,Elm,5.01", "Rain,Ash,40.00", "Rain,Elm,70.01"]
  })
}

test "nothing is kept unless both the seller's and the buyer's shares change" with scenarios {
  with_tool(() => {
    first: List<Text> = [
      "Rain,Ash,50,all,WORLD,,2023-06-30",
      "Rain,Ash,50,all,WORLD,2023-07-01,",
      "Rain,Yew,50,all,WORLD,,2023-06-30",
      "Rain,Elm,50,all,WORLD,2023-07-01,",
      "Dust,Ash,100,all,WORLD,,2023-06-30",
      "Dust,Ash,70,all,WORLD,2023-07-01,",
      "Dust,Yew,30,all,WORLD,2023-07-01,",
    ]
    second: List<Text> = [
      "Rain,Ash,50,all,WORLD,,2023-06-30",
      "Rain,Yew,50,all,WORLD,,2023-06-30",
      "Rain,Elm,100,all,WORLD,2023-07-01,",
      "Dust,Ash,100,all,WORLD,,2023-06-30",
      "Dust,Elm,70,all,WORLD,2023-07-01,",
      "Dust,Yew,30,all,WORLD,2023-07-01,",
    ]
    earned: List<Text> = [
      "Rain,performance,US,2024-03-01,100.01", "Dust,performance,US,2024-03-01,100.00",
    ]
    expect run_on(first, second, [ash_to_elm], earned) == CommandResult {
      stdout: "2 songs, 0 conflicts\nearned 200.01 = payable 200.01 + held 0.00\n",
    }

    expect rows_of("payable.csv") == ["Dust,Elm,70.00", "Dust,Yew,30.00", "Rain,Elm,100.01"]
  })
}

test "a later sale moves the part that was kept" with scenarios {
  with_tool(() => {
    current: List<Text> = [
      "Rain,Ash,100,all,WORLD,,2023-06-30",
      "Rain,Ash,40,all,WORLD,2023-07-01,2023-12-31",
      "Rain,Oak,40,all,WORLD,2024-01-01,",
      "Rain,Elm,60,all,WORLD,2023-07-01,",
    ]
    sold: List<Text> = [ash_to_elm, "2024-01-01,Ash,Oak,Rain,all,WORLD"]
    expect run_on(partly_sold, current, sold, [rain_earned]) == CommandResult {
      stdout: "1 song, 0 conflicts\nearned 1000.00 = payable 1000.00 + held 0.00\n",
    }

    expect rows_of("payable.csv") == ["Rain,Elm,600.00", "Rain,Oak,400.00"]
  })
}

// Rain's rows have no dates, Ash's row for Dust was never closed, and Snow's skip the leap day.
test "a sale is followed by what the rows say, even where they may be mistaken" with scenarios {
  with_tool(() => {
    write_input("a.csv", :register, [
      "Rain,Ash,40,all,WORLD,,",
      "Rain,Elm,60,all,WORLD,,",
      "Dust,Ash,50,all,WORLD,,",
      "Dust,Elm,50,all,WORLD,2024-01-01,",
      "Snow,Ash,100,all,WORLD,,2024-02-28",
      "Snow,Ash,100,all,WORLD,2024-03-01,",
    ])
    write_input("s.csv", :sales, ["2024-01-01,Ash,Elm,,all,WORLD"])
    write_input("e.csv", :earnings, [
      "Rain,sync,US,2024-06-01,1000.00",
      "Dust,sync,US,2024-06-01,200.00",
      "Snow,sync,US,2024-06-01,30.00",
      "Snow,sync,US,2024-02-28,4.00",
    ])
    write_input("p.csv", :paid, ["Rain,Elm,1000.00", "Dust,Elm,200.00", "Snow,Ash,30.00"])
    expect run_command("a.csv a.csv --sales s.csv --earnings e.csv --paid p.csv --out out")
      == printed([
        "3 songs, 0 conflicts",
        "earned 1234.00 = payable 1234.00 + held 0.00",
        "payable 1234.00 = paid 1230.00 + due 4.00 - overpaid 0.00",
      ])
    expect rows_of("payable.csv")
      == ["Dust,Elm,200.00", "Rain,Elm,1000.00", "Snow,Ash,30.00", "Snow,Elm,4.00"]
  })
}

test "a co-owner may sell its share, and buy another's a day later" with scenarios {
  with_tool(() => {
    write_input("a.csv", :register, [
      "Rain,Elm,50,all,WORLD,,2023-12-31",
      "Rain,Oak,50,all,WORLD,2024-01-01,",
      "Rain,Ash,50,all,WORLD,,2024-01-01",
      "Rain,Elm,50,all,WORLD,2024-01-02,",
    ])
    write_input("s.csv", :sales, [
      "2024-01-01,Elm,Oak,Rain,all,WORLD", "2024-01-02,Ash,Elm,Rain,all,WORLD",
    ])
    write_input("e.csv", :earnings, ["Rain,sync,US,2024-06-01,1000.00"])
    write_input("p.csv", :paid, ["Rain,Elm,500.00", "Rain,Oak,499.00"])
    expect run_command("a.csv a.csv --sales s.csv --earnings e.csv --paid p.csv --out out")
      == printed([
        "1 song, 0 conflicts",
        "earned 1000.00 = payable 1000.00 + held 0.00",
        "payable 1000.00 = paid 999.00 + due 1.00 - overpaid 0.00",
      ])
  })
}
