// Builds the result files, a song at a time.
import csv
import time { Date, DayNumber }
import ./claims { Song, share_text }
import ./input { Earnings, Register }
import ./money { Money }
import ./reconciliation { Reconciliation, reconcile }
import ./regions { Region, first_day, last_day }
import ./sales { History }
import ./settlement { Settlement, settle }

pub data File { name: Text, text: Text }
pub data Report { files: List<File>, summary: Text }

pub fn build(
  take first: Register,
  take second: Register,
  history: History,
  earnings: Earnings?,
) -> Report {
  var ownership = OwnershipSheets {}, payments = PaymentSheets {}
  titles = sorted_once(first.keys() + second.keys() + (earnings?.by_song.keys() else []))
  for title in titles {
    song = Song {
      first: history.follow(title, first.swap_remove(title) else []),
      second: history.follow(title, second.swap_remove(title) else []),
    }

    found = reconcile(song)
    first_number = ownership.conflict_count + 1
    ownership.add(title, found)
    if earnings?.by_song.get(title) is some(lines) {
      settled = settle(song, found.conflicts.map(conflict => conflict.region), lines)
      payments.add(title, settled, found, first_number)
    }
  }

  var files: List<File> = [
    File { name: "agreed.csv", text: ownership.agreed.take_text() },
    File { name: "conflicts.csv", text: ownership.conflicts.take_text() },
  ]

  var summary = titles.size.with_noun("song", "songs")
  summary += ", {ownership.conflict_count.with_noun("conflict", "conflicts")}"
  if earnings is some(given) {
    if payments.paid_total + payments.held_total != given.total {
      panic("the rows add up to the earnings")
    }

    files.push(File { name: "payable.csv", text: payments.payable.take_text() })
    files.push(File { name: "held.csv", text: payments.held.take_text() })
    summary += "\nearned {given.total} = payable {payments.paid_total} + held {payments.held_total}"
  }

  Report { files, summary }
}

type OwnershipSheets {
  agreed: csv.Writer = sheet("song publisher share rights territories from to"),
  conflicts: csv.Writer =
    sheet("conflict song reason held_share rights territories from to shares"),
  conflict_count: Int = 0,
}

fn OwnershipSheets.add(edit self, title: Str, found: Reconciliation) {
  for agreement in found.agreements {
    cells: List<Text> = [title, agreement.label.publisher, share_text(agreement.label.share)]
    @agreed.write_row(cells + region_cells(agreement.region))
  }

  for conflict in found.conflicts {
    @conflict_count += 1
    dispute = conflict.label
    cells: List<Text> = ["{@conflict_count}", title, dispute.reason.text, share_text(dispute.held)]
    @conflicts.write_row(cells + region_cells(conflict.region) + [dispute.describe()])
  }
}

// The totals are of the rows that have been written.
type PaymentSheets {
  payable: csv.Writer = sheet("song publisher amount"),
  held: csv.Writer = sheet("song reason conflict amount"),
  paid_total: Money = 0,
  held_total: Money = 0,
}

// `first_number` is the number that the song's first conflict has in conflicts.csv.
fn PaymentSheets.add(
  edit self,
  title: Str,
  settled: Settlement,
  found: Reconciliation,
  first_number: Int,
) {
  for entry in settled.paid.entry_list().sorted_by(each => each.key[..]) {
    @pay(title, entry.key, entry.value)
  }

  for at, conflict in found.conflicts {
    if settled.held.get(:conflict(at)) is some(amount) {
      @hold(title, conflict.label.reason.text, amount, conflict: "{first_number + at}")
    }
  }

  if settled.held.get(:unclaimed) is some(amount) { @hold(title, "unclaimed", amount) }
  @hold(title, "rounding", settled.rounding)
}

fn PaymentSheets.pay(edit self, title: Str, publisher: Str, amount: Money) {
  if amount == 0 { return }
  @payable.write_row([title, publisher, amount.text()])
  @paid_total += amount
}

fn PaymentSheets.hold(edit self, title: Str, reason: Str, amount: Money, conflict: Str = "") {
  if amount == 0 { return }
  @held.write_row([title, reason, conflict, amount.text()])
  @held_total += amount
}

fn sorted_once(take names: List<Text>) -> List<Text> {
  names.sort()
  names.dedup()
  names
}

// Names come from other companies' files, so they mustn't run as formulas in a spreadsheet.
fn sheet(columns: Str) -> csv.Writer {
  var writer = csv.Writer.for_people(',', line_ending: :lf)
  writer.write_row(columns.words().map(column => Text(column)))
  writer
}

fn region_cells(region: Region) -> List<Text> {
  [
    region.rights.text(),
    region.territories.text(),
    date_cell(region.period.first, open_end: first_day),
    date_cell(region.period.last, open_end: last_day),
  ]
}

fn date_cell(day: DayNumber, open_end: DayNumber) -> Text {
  if day == open_end { "" } else { Date.from_day_number(day).text() }
}
