// Whole runs whose results meet other files, other runs and a failing machine.
import server/scenarios { check_all_or_nothing, check_concurrent, read_file, run_command }
import /src/main { first_register, refusal, rows_of, with_conflicts, with_months }
import /src/sample_files { file_text }

test "earlier results and inputs are never overwritten" with scenarios {
  with_conflicts(() => {
    expect run_command("a.csv a.csv --out out").exit_code == 0
    expect run_command("a.csv b.csv --out out") == refusal(3, "can't create out: it already exists")
    expect rows_of("conflicts.csv").is_empty()
    expect run_command("a.csv b.csv --out a.csv").exit_code == 3
    expect read_file("a.csv") == file_text(:register, first_register)
  })
}

test "a run with fewer files leaves an earlier account alone" with scenarios {
  with_months(() => {
    expect run_command("a.csv b.csv --earnings jan.csv --paid none.csv --out out").exit_code == 0
    names = ["agreed", "conflicts", "payable", "held", "payments", "adjustments", "paid"]
    saved = names.map(name => rows_of("{name}.csv"))
    expect run_command("a.csv a.csv --out out") == refusal(3, "can't create out: it already exists")
    expect names.map(name => rows_of("{name}.csv")) == saved
  })
}

test "whatever fails, the results are all there or not there at all" with scenarios {
  set_time_limit(120s)
  with_conflicts(() => check_all_or_nothing("a.csv b.csv --earnings earnings.csv --out out"))
}

test "whatever fails, the account of what's paid is saved with the other results" with scenarios {
  set_time_limit(120s)
  with_months(
    () => check_all_or_nothing("a.csv b.csv --earnings jan.csv --paid none.csv --out out")
  )
}

test "two runs at once never mix their results" with scenarios {
  with_conflicts(() => {
    check_concurrent(
      "a.csv b.csv --earnings earnings.csv --out out",
      "a.csv a.csv --out out",
      busy: ["can't create out"],
    )
  })
}
