// Helpers that run the real main on a simulated machine, and tests of what it refuses to run on.
// The other tests of whole runs are in runs/, by subject.
import server/scenarios { CommandResult, read_file, run_command, write_file }
import ./sample_files { FileKind, file_text }

// The machine starts with no files.
pub fn with_tool(scene: fn()) { scenarios.run(main, autostart: false, scene) }

pub fn write_input(name: Str, kind: FileKind, rows: [Text]) {
  write_file(name, file_text(kind, rows))
}

// Returns a result file's rows, without its header.
pub fn rows_of(name: Str) -> List<Text> {
  text = read_file("out/{name}") else panic("{name} was written")
  text.lines()[1..].map(line => Text(line))
}

pub fn printed(lines: [Str]) -> CommandResult { CommandResult { stdout: lines.join("\n") + "\n" } }

pub fn refusal(exit_code: u8, message: Str) -> CommandResult {
  CommandResult { exit_code, stderr: "who-owns: {message}\n" }
}

pub fn paid_warning(publisher: Str, amount: Str) -> Text {
  "who-owns: warning: neither register has the publisher {publisher}, "
    + "which has been paid {amount}\n"
}

pub const first_register: List<Text> = [
  "Rain,Ash,50,all,WORLD,2020-01-01,",
  "Rain,Elm,50,all,WORLD,2020-01-01,",
]

const second_register: List<Text> = [
  "Rain,Ash,50,all,WORLD,2020-01-01,",
  "Rain,Elm,50,all,WORLD except US CA,2020-01-01,",
  "Rain,Oak,50,all,US CA,2020-01-01,",
  "Dust,Oak,12.5,sync,GB,,2021-12-31",
]

pub const earned_lines: List<Text> = [
  "Rain,performance,GB,2024-03-01,100.01",
  "Rain,mechanical,us,2024-03-01,40",
  "Dust,sync,GB,2021-12-31,8.00",
  "Unknown,sync,GB,2024-03-01,3.50",
]

// The registers disagree about a part of Rain, and only b.csv has Dust.
pub fn with_conflicts(scene: fn()) {
  with_tool(() => {
    write_input("a.csv", :register, first_register)
    write_input("b.csv", :register, second_register)
    write_input("earnings.csv", :earnings, earned_lines)
    scene()
  })
}

// Rain is in conflict in a.csv until b.csv corrects it, and s.csv has a sale that's reported late.
pub fn with_months(scene: fn()) {
  dust: List<Text> = ["Dust,Ash,50,all,WORLD,,", "Dust,Elm,50,all,WORLD,,"]
  with_tool(() => {
    write_input("a.csv", :register, ["Rain,Ash,100,all,WORLD,,"] + dust)
    write_input("b.csv", :register, ["Rain,Ash,60,all,WORLD,,", "Rain,Elm,40,all,WORLD,,"] + dust)
    write_input("s.csv", :sales, ["2024-01-01,Ash,Elm,Rain,all,WORLD"])
    write_input("jan.csv", :earnings, [
      "Rain,performance,US,2024-01-31,1000.00", "Dust,performance,US,2024-01-31,200.01",
    ])
    write_input("feb.csv", :earnings, ["Dust,mechanical,GB,2024-02-29,100.01"])
    write_input("mar.csv", :earnings, ["Dust,performance,US,2024-03-31,400.00"])
    write_input("none.csv", :paid, [])
    scene()
  })
}

test "a bad or missing input writes nothing" with scenarios {
  with_conflicts(() => {
    write_input("bad.csv", :register, first_register + ["Rain,Oak,-5,all,US,,"])
    expect run_command("a.csv bad.csv --out out")
      == refusal(1, "bad.csv: share: can't be negative, on line 4")
    expect run_command("a.csv gone.csv --out out") == refusal(2, "gone.csv: no such file or folder")
    expect run_command("a.csv --out out").exit_code == 2
    expect read_file("out/agreed.csv") is none
  })
}

test "an option that's given twice is refused, so no file is left out" with scenarios {
  with_conflicts(() => {
    write_input("sales.csv", :sales, ["2023-07-01,Elm,Oak,,all,US CA"])
    write_input("later.csv", :sales, ["2024-01-01,Ash,Oak,,all,WORLD"])
    (option, again) =
      each(("--paid", "b.csv"), ("--sales", "later.csv"), ("--names", "b.csv"), ("--out", "new"))
    once =
      "a.csv b.csv --sales sales.csv --names a.csv --earnings earnings.csv --paid a.csv --out out"
    expect run_command("{once} {option} {again}")
      == refusal(2, "{option} was given twice (see --help)")
    expect read_file("out/agreed.csv") is none
  })
}

test "--paid is refused without --earnings" with scenarios {
  with_conflicts(() => {
    write_input("paid.csv", :paid, [])
    expect run_command("a.csv b.csv --paid paid.csv --out out")
      == refusal(2, "--paid needs --earnings (see --help)")
    expect read_file("out/agreed.csv") is none
  })
}

// Changes one byte of an input, or cuts it short there.
test "a damaged file is used or refused, and never crashes the program" (
  file_index: u8,
  position: u16,
  new_byte: u8?,
  has_paid: Bool,
  has_names: Bool,
) with scenarios {
  with_conflicts(() => {
    write_input("sales.csv", :sales, ["2023-07-01,Elm,Oak,Rain,all,US CA"])
    write_input("paid.csv", :paid, ["Rain,Ash,80.00", "Rain,Ash,-5", "Rain,'=Fir,1.50"])
    write_input("names.csv", :names, ["=Fir,Ash", "Ash,Ash", "El,Oak"])
    name = ["b.csv", "sales.csv", "earnings.csv", "paid.csv", "names.csv"][file_index % 5]
    var bytes = (read_file(name) else panic("that's an input")).into_bytes()
    at = Int(position) % bytes.size
    if new_byte is some(byte) { bytes[at] = byte } else { bytes.truncate(at) }
    write_file(name, bytes)

    paid = if has_paid or name == "paid.csv" { "--paid paid.csv " } else { "" }
    names = if has_names or name == "names.csv" { "--names names.csv " } else { "" }
    result =
      run_command("a.csv b.csv --sales sales.csv --earnings earnings.csv {paid}{names}--out out")
    if bytes.utf8() is none { expect result.exit_code == 2 } else { expect result.exit_code <= 1 }
    expect (read_file("out/payable.csv") is not none) == (result.exit_code == 0)
  })
}
