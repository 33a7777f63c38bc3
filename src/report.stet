// Builds the result files, a song at a time.
import ./claims { Song }
import ./input { Earnings, Register }
import ./money { Amount, Money }
import ./reconciliation { reconcile }
import ./rows { AgreedRow, ConflictRow, HeldRow, PayableRow }
import ./sales { History }
import ./settlement { Earning, Settlement, settle }
import ./sheets { Sheet }

pub data File { name: Text, text: Text }
pub data Report { files: List<File>, summary: Text }

pub fn build(
  take first: Register,
  take second: Register,
  history: History,
  earnings: Earnings?,
) -> Report {
  none_earned = Map<Text, List<Earning>>()
  Tables { agreed, conflicts, payable, held, song_count, paid_total, held_total } =
    tabulate(first, second, history, earnings?.by_song else none_earned)
  var summary = song_count.with_noun("song", "songs")
  summary += ", {conflicts.size.with_noun("conflict", "conflicts")}"
  var files: List<File> = [
    File { name: "agreed.csv", text: agreed.into_text() },
    File { name: "conflicts.csv", text: conflicts.into_text() },
  ]

  if earnings is some(given) {
    if paid_total + held_total != given.total { panic("the rows add up to the earnings") }
    files.push(File { name: "payable.csv", text: payable.into_text() })
    files.push(File { name: "held.csv", text: held.into_text() })
    summary += "\nearned {given.total} = payable {paid_total} + held {held_total}"
  }

  Report { files, summary }
}

// The totals are of the rows that have been written.
type Tables {
  agreed: Sheet<AgreedRow> = Sheet.new(rows.agreed_columns),
  conflicts: Sheet<ConflictRow> = Sheet.new(rows.conflict_columns),
  payable: Sheet<PayableRow> = Sheet.new(rows.payable_columns),
  held: Sheet<HeldRow> = Sheet.new(rows.held_columns),
  song_count: Size,
  paid_total: Money = 0,
  held_total: Money = 0,
}

fn tabulate(
  take first: Register,
  take second: Register,
  history: History,
  earned: Map<Text, List<Earning>>,
) -> Tables {
  titles = sorted_once(first.keys() + second.keys() + earned.keys())
  var tables = Tables { song_count: titles.size }
  for title in titles {
    song = Song {
      first: history.follow(title, first.swap_remove(title) else []),
      second: history.follow(title, second.swap_remove(title) else []),
    }

    tables.add(title, song_rows(song, earned.get(title) else [], tables.conflicts.size + 1))
  }

  tables
}

fn Tables.add(edit self, title: Str, added: SongRows) {
  @agreed.add(title, added.agreed)
  @conflicts.add(title, added.conflicts)
  @payable.add(title, added.payable)
  @held.add(title, added.held)
  @paid_total += added.payable.sum(row => row.amount)
  @held_total += added.held.sum(row => row.amount)
}

data SongRows {
  agreed: List<AgreedRow>,
  conflicts: List<ConflictRow>,
  payable: List<PayableRow>,
  held: List<HeldRow>,
}

// `first_number` is the number that the song's first conflict has in conflicts.csv.
fn song_rows(song: Song, earnings: [Earning], first_number: Int) -> SongRows {
  found = reconcile(song)
  settled = settle(song, found.conflicts.map(conflict => conflict.region), earnings)
  agreed = found.agreements.map(each => AgreedRow {
    publisher: each.label.publisher,
    share: each.label.share,
    region: each.region,
  })

  conflicts = List.filled_by(found.conflicts.size, at => ConflictRow {
    number: first_number + at,
    dispute: found.conflicts[at].label,
    region: found.conflicts[at].region,
  })

  held = held_rows(settled, conflicts)
  SongRows { agreed, conflicts, payable: payable_rows(settled), held }
}

fn payable_rows(settled: Settlement) -> List<PayableRow> {
  var payable = List<PayableRow>()
  for publisher, amount in settled.paid {
    if amount > 0 { payable.push(PayableRow { publisher, amount }) }
  }

  payable.sort_by(row => row.publisher[..])
  payable
}

fn held_rows(settled: Settlement, conflicts: [ConflictRow]) -> List<HeldRow> {
  var held = List<HeldRow>()
  for at, conflict in conflicts {
    amount: Amount = settled.held.get(:conflict(at)) else 0
    if amount > 0 {
      held.push(HeldRow { cause: :conflict(conflict.number, conflict.dispute.reason), amount })
    }
  }

  unclaimed: Amount = settled.held.get(:unclaimed) else 0
  if unclaimed > 0 { held.push(HeldRow { cause: :unclaimed, amount: unclaimed }) }
  if settled.rounding > 0 {
    held.push(HeldRow { cause: :rounding, amount: settled.rounding })
  }

  held
}

fn sorted_once(take names: List<Text>) -> List<Text> {
  names.sort()
  names.dedup()
  names
}
