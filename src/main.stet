// The command line and the files. No other module uses a port.
import cli
import file_trees
import io
import system
import ./deals { Deals, SaleRows }
import ./earnings { Earnings }
import ./input
import ./records { Mistake }
import ./report { Books, Report }
import ./spellings { Spellings }
import ./warnings { all_warnings }

// Reconciles two ownership registers. Pays the shares that they agree on, and holds the rest.
data Options {
  first: cli.File,  // a register, with the columns song,publisher,share,rights,territories,from,to
  second: cli.File,  // the other register
  sales: cli.File?,  // catalog sales, with the columns date,seller,buyer,song,rights,territories
  names: cli.File?,  // publishers' other spellings, with the columns spelling,publisher
  earnings: List<cli.File>,  // earnings to divide, with the columns song,right,country,date,amount
  paid: cli.File?,  // what's been paid from those earnings, with the columns song,publisher,amount
  out: cli.File,  // a new or empty folder for the results
} where paid is none or not earnings.is_empty(), "--paid needs --earnings"

Options is cli.Cli {
  first as "FIRST",
  second as "SECOND",
  sales as "--sales FILE",
  names as "--names FILE",
  earnings as "--earnings FILE",
  paid as "--paid FILE",
  out as "--out FOLDER"
}

data Failure { exit_code: u8, message: Text }

// Nothing is written except by `save`, which a run calls once at most.
claim never uses files except [files.read, save]
claim before save(_, _) { not save called }

const bad_input: u8 = 1
const bad_command: u8 = 2
const cannot_read: u8 = 2
const cannot_write: u8 = 3

fn load<T: Owned>(file: cli.File, parse: fn(Str) -> T fails Mistake) -> T {
  text = io.read_text(file.path()) catch e {
    fail Failure { exit_code: cannot_read, message: e.unquoted() }
  }

  parse(text) catch e {
    fail Failure { exit_code: bad_input, message: "{file.text()}: {e.message}" }
  }
}

// A file's device and inode, which are the same under any name.
type Identity = (Int, Int)

// Returns none if the file is missing.
fn identity_of(file: cli.File) -> Identity? {
  found = io.stat(file.path()) catch e {
    fail Failure { exit_code: cannot_read, message: e.unquoted() }
  }

  found.map(stat => (stat.device, stat.inode))
}

// A file that was counted twice would be paid twice, however its name is spelled. The disk is only
// asked once there are two files to compare, so that `load` reports other faults in its own order.
fn refuse_repeats(files: [cli.File]) {
  var names = Set<Text>(), earlier = Set<Identity>()
  for at, file in files {
    twice = Failure { exit_code: bad_command, message: "--earnings names {file.text()} twice" }
    if not names.add(file.text()) { fail twice }
    if at > 0 and identity_of(files[at - 1]) is some(identity) { earlier.add(identity) }
    if not earlier.is_empty() and identity_of(file) is some(identity) and earlier.has(identity) {
      fail twice
    }
  }
}

// payable.csv has a paid file's columns, but not what anyone was overpaid. Only its name tells.
fn refuse_payable(paid: cli.File) {
  if paid.setting().path_text().split('/').last() == report.payable_name {
    fail Failure {
      exit_code: bad_command,
      message: "{paid.text()} says what was payable, and not what was paid. "
        + "Give --paid that run's paid.csv",
    }
  }
}

fn load_books(options: Options, names: Spellings) -> Books? {
  if options.earnings.is_empty() { return none }
  var earnings = Earnings {}
  for file in options.earnings { load(file, text => input.add_earnings(edit earnings, text)) }
  paid = options.paid.map(file => load(file, text => input.read_paid(text, earnings, names)))
  Books { earnings, paid }
}

// The folder appears whole or not at all, so files from two runs can never be mixed.
fn save(folder: cli.File, results: Report) {
  options = system.TreeOptions {
    max_total_bytes: Size.largest(),
    mode: 0o666,
    allow_empty_target: true,
  }

  file_trees.save_tree_with(folder.path(), options, tree => {
    for file in results.files { tree.add_file(file.name, fill: add => add(file.text)) }
  }) catch e {
    fail Failure { exit_code: cannot_write, message: "can't create {folder.text()}: {e}" }
  }
}

fn run(options: Options) {
  refuse_repeats(options.earnings)
  if options.paid is some(file) { refuse_payable(file) }
  names = if options.names is some(file) { load(file, input.read_spellings) } else { Spellings() }
  first = load(options.first, text => input.read_register(text, names))
  second = load(options.second, text => input.read_register(text, names))
  sold = if options.sales is some(file) {
    load(file, text => input.read_sales(text, names))
  } else {
    Deals.of(SaleRows())
  }

  books = load_books(options, names)
  for warning in all_warnings(first, second, sold.listed, books?.paid else []) {
    Log.line("who-owns: warning: {system.unquoted_line(warning)}")
  }

  results = report.build(first, second, sold, books)
  save(options.out, results)
  Console.print(results.summary)
}

fn main() -> u8 {
  options = cli.read<Options>("who-owns", reject_repeats: true) catch e { return cli.report(e) }
  run(options) catch e {
    return io.report(e.exit_code, "who-owns: {system.unquoted_line(e.message)}")
  }

  0
}
