// Whole runs that divide the earnings of one file or several.
import server/scenarios { CommandResult, read_file, run_command, write_file }
import /src/main { earned_lines, refusal, rows_of, with_conflicts, write_input }

test "earnings are paid or held, with the reason for each hold" with scenarios {
  with_conflicts(() => {
    expect run_command("a.csv b.csv --earnings earnings.csv --out out") == CommandResult {
      stdout: "3 songs, 2 conflicts\nearned 151.51 = payable 120.00 + held 31.51\n",
    }

    expect rows_of("payable.csv") == ["Rain,Ash,70.00", "Rain,Elm,50.00"]
    expect rows_of("held.csv") == [
      "Dust,shares differ,1,1.00",
      "Dust,unclaimed,,7.00",
      "Rain,shares differ,2,20.00",
      "Rain,rounding,,0.01",
      "Unknown,unclaimed,,3.50",
    ]
  })
}

// Each line alone would leave Ash and Elm half a cent.
test "several earnings files give the results of one with all their lines" with scenarios {
  with_conflicts(() => {
    late = "Rain,sync,GB,2024-04-01,0.01"
    write_input("all.csv", :earnings, earned_lines + [late])
    write_input("none.csv", :earnings, [])
    write_file("april.csv", "amount,date,country,right,song\n0.01,2024-04-01,GB,sync,Rain")
    several = "--earnings earnings.csv --earnings none.csv --earnings april.csv"
    expect run_command("a.csv b.csv {several} --out out")
      == run_command("a.csv b.csv --earnings all.csv --out one")
    for name in ["agreed.csv", "conflicts.csv", "payable.csv", "held.csv"] {
      expect read_file("out/{name}") == read_file("one/{name}")
    }

    expect rows_of("payable.csv") == ["Rain,Ash,70.01", "Rain,Elm,50.01"]
  })
}

test "a mistake in a later earnings file is reported with its own file and line" with scenarios {
  with_conflicts(() => {
    (amount, message) = each(
      ("-1", "amount: can't be negative"),
      ("92233720368547758.07", "the amounts are too large to add up"),
    )
    write_input("april.csv", :earnings, ["Rain,sync,GB,2024-04-01,{amount}"])
    expect run_command("a.csv b.csv --earnings earnings.csv --earnings april.csv --out out")
      == refusal(1, "april.csv: {message}, on line 2")
    expect read_file("out/agreed.csv") is none
  })
}

test "one earnings file can't be given twice, even under another name" with scenarios {
  with_conflicts(() => {
    write_input("april.csv", :earnings, ["Rain,performance,US,2024-03-01,1000.00"])
    (name, again) =
      each(("april.csv", "april.csv"), ("april.csv", "./april.csv"), ("gone.csv", "gone.csv"))
    files = "--earnings {name} --earnings earnings.csv --earnings {again}"
    expect run_command("a.csv b.csv {files} --out out")
      == refusal(2, "--earnings names {again} twice")
    expect read_file("out/agreed.csv") is none
  })
}
