// Whole runs that set what's payable against a paid file.
import server/scenarios { CommandResult, read_file, run_command, write_file }
import /src/earnings { Earnings }
import /src/main {
  paid_warning, printed, refusal, rows_of, with_conflicts, with_months, with_tool, write_input,
}
import /src/report { Books }
import /src/sample_files { file_text, sales_in }

fn unquoted_rows_of(name: Str) -> List<Text> { rows_of(name).map(row => row.replace("\"", "")) }

// Ash has had 600.00 for Rain, which turns out to be Elm's. It then earns 500.00 from Dust.
fn with_debt(scene: fn(Str)) {
  with_tool(() => {
    write_input("a.csv", :register, ["Rain,Elm,100,all,WORLD,,", "Dust,Ash,100,all,WORLD,,"])
    write_input("jan.csv", :earnings, ["Rain,sync,US,2024-01-15,600.00"])
    write_input("feb.csv", :earnings, ["Dust,sync,US,2024-02-15,500.00"])
    write_input("p.csv", :paid, ["Rain,Ash,600.00"])
    expect run_command("a.csv a.csv --earnings jan.csv --paid p.csv --out one") == printed([
      "2 songs, 0 conflicts",
      "earned 600.00 = payable 600.00 + held 0.00",
      "payable 600.00 = paid 600.00 + due 600.00 - overpaid 600.00",
    ])
    scene("a.csv a.csv --earnings jan.csv --earnings feb.csv --out out")
  })
}

fn payable_refusal(path: Str) -> CommandResult {
  refusal(2, "{path} says what was payable, and not what was paid. Give --paid that run's paid.csv")
}

test "on a first run, all that's payable is due, and the other results are as they were"
    with scenarios {
  with_months(() => {
    expect run_command("a.csv b.csv --earnings jan.csv --paid none.csv --out out") == printed([
      "2 songs, 1 conflict",
      "earned 1200.01 = payable 800.00 + held 400.01",
      "payable 800.00 = paid 0.00 + due 800.00 - overpaid 0.00",
    ])
    expect read_file("out/payments.csv") == """
      publisher,payable,paid,due,overpaid
      Ash,700.00,0.00,700.00,0.00
      Elm,100.00,0.00,100.00,0.00

      """

    expect run_command("a.csv b.csv --earnings jan.csv --out plain").exit_code == 0
    for name in ["payments.csv", "adjustments.csv", "paid.csv"] {
      expect read_file("plain/{name}") is none
    }

    for name in ["agreed.csv", "conflicts.csv", "payable.csv", "held.csv"] {
      expect read_file("out/{name}") == read_file("plain/{name}")
    }
  })
}

test "month after month, corrections are paid and debts are worked off" with scenarios {
  with_months(() => {
    expect run_command("a.csv b.csv --earnings jan.csv --paid none.csv --out one").exit_code == 0

    two_months = "b.csv b.csv --earnings jan.csv --earnings feb.csv"
    earned = "earned 1300.02 = payable 1300.02 + held 0.00"
    expect run_command("{two_months} --paid one/paid.csv --out two") == printed([
      "2 songs, 0 conflicts",
      earned,
      "payable 1300.02 = paid 800.00 + due 500.02 - overpaid 0.00",
    ])

    expect run_command("{two_months} --sales s.csv --paid two/paid.csv --out out") == printed([
      "2 songs, 0 conflicts",
      earned,
      "payable 1300.02 = paid 1300.02 + due 600.00 - overpaid 600.00",
    ])
    expect rows_of("payments.csv")
      == ["Ash,150.01,750.01,0.00,600.00", "Elm,1150.01,550.01,600.00,0.00"]
    expect read_file("out/adjustments.csv") == """
      song,publisher,payable,paid,credit,debit
      Rain,Ash,0.00,600.00,0.00,600.00
      Rain,Elm,1000.00,400.00,600.00,0.00

      """
    expect read_file("out/paid.csv")
      == file_text(:paid, [
        "Dust,Ash,150.01", "Dust,Elm,150.01", "Rain,Ash,600.00", "Rain,Elm,1000.00",
      ]) + "\n"

    march = "--earnings mar.csv --sales s.csv --paid out/paid.csv"
    expect run_command("{two_months} {march} --out four") == printed([
      "2 songs, 0 conflicts",
      "earned 1700.02 = payable 1700.02 + held 0.00",
      "payable 1700.02 = paid 1900.02 + due 200.00 - overpaid 400.00",
    ])

    expect run_command("b.csv b.csv --earnings feb.csv {march} --out five") == refusal(
      1,
      "out/paid.csv: Ash has been paid more for Rain than the 0.00 that it earned. "
        + "Is an earnings file missing?",
    )
    expect run_command("{two_months} --earnings jan.csv --paid two/paid.csv --out six")
      == refusal(2, "--earnings names jan.csv twice")
  })
}

test "an excess that's now held comes out of the publisher's other songs" with scenarios {
  with_tool(() => {
    register: List<Text> = [
      "-Ology,=Ash,50,all,WORLD,,", "-Ology,'Til,50,all,WORLD,,", "Rain,=Ash,100,all,WORLD,,",
    ]
    write_input("a.csv", :register, register)
    write_input("b.csv", :register, register + ["Rain,Elm,10,all,WORLD,,"])
    write_input("e.csv", :earnings, [
      "-Ology,sync,US,2024-01-31,300.00", "Rain,sync,US,2024-01-31,100.00",
    ])
    write_input("p.csv", :paid, [
      "Rain,'=Ash,-30.00",
      "'-Ology,'=Ash,50.00",
      "'-Ology,'Til,150.00",
      "Rain,'=Ash,100.00",
      "Rain,Oak,5.00",
      "Gone,Oak,8.00",
      "Gone,Oak,-8.00",
    ])
    summary = printed([
      "2 songs, 1 conflict",
      "earned 400.00 = payable 300.00 + held 100.00",
      "payable 300.00 = paid 275.00 + due 30.00 - overpaid 5.00",
    ])
    expect run_command("a.csv b.csv --earnings e.csv --paid p.csv --out out")
      == CommandResult { ..summary, stderr: paid_warning("Oak", "5.00") }
    expect unquoted_rows_of("payments.csv") == [
      "'Til,150.00,150.00,0.00,0.00", "'=Ash,150.00,120.00,30.00,0.00", "Oak,0.00,5.00,0.00,5.00",
    ]
    expect unquoted_rows_of("adjustments.csv") == [
      "'-Ology,'=Ash,150.00,50.00,100.00,0.00",
      "Rain,'=Ash,0.00,70.00,0.00,70.00",
      "Rain,Oak,0.00,5.00,0.00,5.00",
    ]
    expect unquoted_rows_of("paid.csv")
      == ["'-Ology,'Til,150.00", "'-Ology,'=Ash,150.00", "Rain,Oak,5.00"]

    rerun = run_command("a.csv b.csv --earnings e.csv --paid out/paid.csv --out again")
    expect rerun.stdout.lines()[2] == "payable 300.00 = paid 305.00 + due 0.00 - overpaid 5.00"
  })
}

test "the printed totals may be too large for 64 bits" with scenarios {
  with_tool(() => {
    (most, twice) = ("92233720368547758.07", "184467440737095516.14")
    write_input("c.csv", :register, ["Rain,Ash,100,all,WORLD,,"])
    write_input("e.csv", :earnings, ["Rain,sync,US,2024-01-31,{most}"])
    write_input("p.csv", :paid, ["Rain,Elm,{most}", "Rain,Oak,{most}"])
    expect run_command("c.csv c.csv --earnings e.csv --paid p.csv --out out").stdout.lines()[2]
      == "payable {most} = paid {twice} + due {most} - overpaid {twice}"
    expect run_command("c.csv c.csv --earnings e.csv --paid out/paid.csv --out again").stdout
        .lines()[2]
      == "payable {most} = paid 276701161105643274.21 + due 0.00 - overpaid {twice}"
  })
}

test "a refund of more than was paid is refused" with scenarios {
  with_conflicts(() => {
    write_input("paid.csv", :paid, ["Rain,Ash,60.00", "Dust,Elm,100.00", "Dust,Elm,-100.01"])
    expect run_command("a.csv b.csv --earnings earnings.csv --paid paid.csv --out out")
      == refusal(1, "paid.csv: Elm has refunded more than it was paid for Dust")
    expect read_file("out/agreed.csv") is none
  })
}

test "earnings that are corrected downward are refused until the excess is moved by hand"
    with scenarios {
  with_months(() => {
    expect run_command("b.csv b.csv --earnings jan.csv --paid none.csv --out one").exit_code == 0
    write_file(
      "jan.csv",
      (read_file("jan.csv") else panic("that's an input")).replace("1000", "550"),
    )
    expect run_command("b.csv b.csv --earnings jan.csv --paid one/paid.csv --out out") == refusal(
      1,
      "one/paid.csv: Ash has been paid more for Rain than the 550.00 that it earned. "
        + "Is an earnings file missing?",
    )

    paid = read_file("one/paid.csv") else panic("that was written")
    write_file("moved.csv", paid + "Rain,Ash,-50.00\nDust,Ash,50.00")
    expect run_command("b.csv b.csv --earnings jan.csv --paid moved.csv --out out").exit_code == 0
    expect rows_of("payments.csv")
      == ["Ash,430.00,700.00,0.00,270.00", "Elm,320.00,500.00,0.00,180.00"]
    expect run_command("b.csv b.csv --earnings jan.csv --paid out/paid.csv --out next").exit_code
      == 0
  })
}

test "last month's payable.csv is refused as the paid file" with scenarios {
  with_debt(february => {
    expect run_command("{february} --paid one/payable.csv") == payable_refusal("one/payable.csv")
    expect read_file("out/agreed.csv") is none
    expect run_command("{february} --paid one/paid.csv") == printed([
      "2 songs, 0 conflicts",
      "earned 1100.00 = payable 1100.00 + held 0.00",
      "payable 1100.00 = paid 1200.00 + due 0.00 - overpaid 100.00",
    ])
  })
}

// The names come from the program, so a result file that's added later is tried too.
test "of a run's result files, wherever they're kept, only paid.csv can be the paid file"
    with scenarios {
  written =
    report.build(Map(), Map(), sales_in([]), Books { earnings: Earnings {}, paid: [] }).files
  name = written[each(0..written.size)].name
  path = each("", "./", "one/", "2024/January run/") + name
  with_debt(february => {
    write_file(path, read_file("one/{name}") else panic("that was written"))
    result = run_command("{february} --paid '{path}'")
    expect (result.exit_code == 0) == (name == "paid.csv")
    expect (read_file("out/payments.csv") is not none) == (name == "paid.csv")
  })
}

test "a copy of payable.csv under any other name starts an account" with scenarios {
  with_debt(february => {
    path = each("start.csv", "not-payable.csv", "payable.csv.1", "Payable.csv", "payable.csv/p.csv")
    write_file(path, read_file("one/payable.csv") else panic("that was written"))
    expect run_command("{february} --paid {path}").stdout.lines()[2]
      == "payable 1100.00 = paid 600.00 + due 500.00 - overpaid 0.00"
  })
}
