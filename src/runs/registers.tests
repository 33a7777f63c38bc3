// Whole runs that compare two registers, and write their names.
import csv
import server/scenarios { CommandResult, read_file, run_command, write_file }
import /src/main { first_register, printed, rows_of, with_conflicts, with_tool, write_input }
import /src/model

test "two registers are reconciled" with scenarios {
  with_conflicts(() => {
    expect run_command("a.csv b.csv --out out")
      == CommandResult { stdout: "2 songs, 2 conflicts\n" }
    expect read_file("out/payable.csv") is none
    expect rows_of("agreed.csv")
      == ["Rain,Ash,50,all,WORLD,2020-01-01,", "Rain,Elm,50,all,WORLD except CA US,2020-01-01,"]
    expect rows_of("conflicts.csv") == [
      "1,Dust,shares differ,12.5,sync,GB,,2021-12-31,Oak 0% vs 12.5%",
      "2,Rain,shares differ,50,all,CA US,2020-01-01,,Elm 50% vs 0% | Oak 0% vs 50%",
    ]
  })
}

test "a missing day and a repeated one are found in registers that are cut differently"
    with scenarios {
  with_tool(() => {
    var by_country = List<Text>()
    for country in ["CA", "US"] {
      for right in model.kinds {
        by_country.push("Rain,Ash,50,{right},{country},2023-01-01,2025-12-31")
      }
    }

    write_input("a.csv", :register, by_country)
    write_input("b.csv", :register, [
      "Rain,Ash,50,all,US CA,2023-01-01,2023-12-31",
      "Rain,Ash,50,all,US CA,2024-01-01,2024-02-28",
      "Rain,Ash,50,all,US CA,2024-03-01,2025-01-01",
      "Rain,Ash,50,all,US CA,2025-01-01,2025-12-31",
    ])
    write_input("s.csv", :sales, [])
    write_input("e.csv", :earnings, [
      "Rain,sync,US,2023-12-31,10.00",
      "Rain,print,CA,2024-02-29,20.00",
      "Rain,sync,CA,2025-01-01,40.00",
    ])
    expect run_command("a.csv b.csv --sales s.csv --earnings e.csv --out out")
      == printed(["1 song, 2 conflicts", "earned 70.00 = payable 25.00 + held 45.00"])
    expect rows_of("conflicts.csv") == [
      "1,Rain,shares differ,50,all,CA US,2024-02-29,2024-02-29,Ash 50% vs 0%",
      "2,Rain,shares differ,50,all,CA US,2025-01-01,2025-01-01,Ash 50% vs 100%",
    ]
  })
}

test "a no-break space after a title doesn't hide a total over 100%" with scenarios {
  with_conflicts(() => {
    write_input("c.csv", :register, first_register + ["Rain\u{a0},Oak,20,all,WORLD,,"])
    expect run_command("a.csv c.csv --earnings earnings.csv --out out").exit_code == 0
    expect rows_of("payable.csv").is_empty()
  })
}

test "a name can't run as a formula in a spreadsheet" with scenarios {
  with_tool(() => {
    write_input("c.csv", :register, first_register.map(row => row.replace("Ash", "=1+1")))
    expect run_command("c.csv c.csv --out out").exit_code == 0
    expect rows_of("agreed.csv")[0].contains("'=1+1")
  })
}

test "a name with a comma, a quote or a line break stays in its own cell" with scenarios {
  with_conflicts(() => {
    name = "Ash, \"Elm\"\nRain,Oak"
    cell = "\"{name.replace("\"", "\"\"")}\""
    write_input("c.csv", :register, first_register.map(row => row.replace("Ash", cell)))
    expect run_command("c.csv c.csv --earnings earnings.csv --out out").exit_code == 0
    payable = read_file("out/payable.csv") else panic("that was written")
    expect csv.rows(payable, ',')[1..] == [["Rain", name, "70.00"], ["Rain", "Elm", "70.00"]]
  })
}

test "a spreadsheet's register is compared with one that's barely over 100%" with scenarios {
  with_tool(() => {
    write_file(
      "a.csv",
      "\u{feff}Title,Song,Publisher,Rights,Territories,From,To,Share\r\n"
        + "x,Rain, Ash ,ALL,world,,,60\r\n,,,,,,,\r\nx,Rain,Elm,all,WORLD,,,40\r\n",
    )
    write_input("b.csv", :register, [
      "Rain,Ash,60,all,WORLD,,",
      "Rain,Elm,40,all,WORLD,,",
      "Rain,Oak,0.0001,mechanical,WORLD except US CA,2024-01-01,2024-01-31",
    ])
    write_input("e.csv", :earnings, [
      "Rain,mechanical,GB,2024-01-31,100.00",
      "Rain,mechanical,GB,2024-02-01,10.00",
      "Rain,mechanical,US,2024-01-31,20.00",
      "Rain,sync,GB,2024-01-31,0.01",
      "Dust,sync,GB,2024-01-31,3.50",
    ])
    expect run_command("a.csv b.csv --earnings e.csv --out out")
      == printed(["2 songs, 1 conflict", "earned 133.51 = payable 30.00 + held 103.51"])
  })
}
