// Builds the result files, a song at a time.
part proofs/report

import ./claim_joining { join_song }
import ./claims { Name, Register, Share, Song }
import ./deals { Deals }
import ./earnings { Earning, Earnings }
import ./ledger { Ledger, Totals }
import ./money { Amount, Money, cents_for, total_cents }
import ./pieces { Labeled, label_count }
import ./reconciliation { Agreement, Dispute, reconcile }
import ./rows { AgreedRow, ConflictRow, HeldRow, PayableRow, SongAmount }
import ./regions { Spot, lies_in }
import ./rules {
  Facts, held_as_unclaimed, held_in_all, names_its_conflicts, payable_in_all, payable_to,
}
import ./sales { History, has_followed }
import ./settlement { Hold, Settlement, is_listed, settle }
import ./sheets { Sheet }

pub data File { name: Text, text: Text }
pub data Report { files: List<File>, summary: Text }

pub const payable_name = "payable.csv"

fn File.of<R: sheets.Row + Copy + Owned>(name: Str, columns: Str, listed: [(Text, R)]) -> File {
  File { name, text: Sheet.of(columns, listed).into_text() }
}

// The money in a run. What's been paid can only be given with the earnings that it came from.
pub data Books { earnings: Earnings, paid: List<SongAmount>? }

pub fn build(
  take first: Register,
  take second: Register,
  take sold: Deals,
  books: Books?,
) -> Report {
  earned = books?.earnings.by_song else Map()
  Tables { agreed, conflicts, payable, held, account, song_count, payable_total, held_total } =
    tabulate(first, second, sold.into_history(), earned, books?.paid)
  var summary = song_count.with_noun("song", "songs")
  summary += ", {conflicts.size.with_noun("conflict", "conflicts")}"
  var files: List<File> = [
    File { name: "agreed.csv", text: agreed.into_text() },
    File { name: "conflicts.csv", text: conflicts.into_text() },
  ]

  if books?.earnings.total is some(total) {
    if payable_total + held_total != total { panic("the rows add up to the earnings") }
    files.push(File { name: payable_name, text: payable.into_text() })
    files.push(File { name: "held.csv", text: held.into_text() })
    summary += "\nearned {total} = payable {payable_total} + held {held_total}"
  }

  if account is some(kept) {
    Ledger { payments, adjustments, next_paid } = Ledger.of(kept.payable, kept.paid)
    files.push(File.of("payments.csv", rows.payment_columns, payments))
    files.push(File.of("adjustments.csv", rows.adjustment_columns, adjustments))
    files.push(File.of("paid.csv", rows.payable_columns, next_paid))
    summary += "\n{Totals.of(payments).text()}"
  }

  Report { files, summary }
}

// The two sides of a ledger. A run with no paid file has no account, and is quicker for keeping its
// payable rows only as text.
type Account { paid: [SongAmount], payable: List<SongAmount> = [] }

// The totals are of the rows that have been written.
type Tables {
  agreed: Sheet<AgreedRow> = Sheet.new(rows.agreed_columns),
  conflicts: Sheet<ConflictRow> = Sheet.new(rows.conflict_columns),
  payable: Sheet<PayableRow> = Sheet.new(rows.payable_columns),
  held: Sheet<HeldRow> = Sheet.new(rows.held_columns),
  account: Account?,
  song_count: Size,
  payable_total: Money = 0,
  held_total: Money = 0,
}
  claim if @account is some(kept) { kept.payable == @payable.all_rows() }

spec fn Tables.is_right(self, facts: Facts) -> Bool {
  facts.is_settled_by(@payable.rows_of(facts.title), @held.rows_of(facts.title))
    and facts.is_agreed_in(@agreed.rows_of(facts.title))
    and facts.is_disputed_in(@conflicts.rows_of(facts.title))
    and names_its_conflicts(@held.rows_of(facts.title), @conflicts.rows_of(facts.title))
}

spec fn facts_of(
  title: Str,
  first: Register,
  second: Register,
  history: History,
  earned: Map<Name, List<Earning>>,
) -> Facts {
  Facts {
    title,
    first: first.get(title) else [],
    second: second.get(title) else [],
    sales: history.sales,
    earnings: earned.get(title) else [],
  }
}

fn tabulate(
  take first: Register,
  take second: Register,
  history: History,
  earned: Map<Name, List<Earning>>,
  paid: [SongAmount]?,
) -> Tables {
  // Every song's rows keep the rules, even if no input has that song.
  claim every title: Text {
    result.is_right(facts_of(title, old first, old second, history, earned))
  }

  titles = sorted_once(first.keys() + second.keys() + earned.keys())
  var tables = Tables {
    account: paid.map(so_far => Account { paid: so_far }),
    song_count: titles.size,
  }

  for at, title in titles {
    invariant every other: Text {
      if titles[..at].has(other) {
        tables.is_right(facts_of(other, old first, old second, history, earned))
      } else {
        tables.has_no_rows(other)
          and first.get(other) == (old first).get(other)
          and second.get(other) == (old second).get(other)
      }
    }

    prove not titles[..at].has(title)
    spec facts = facts_of(title, old first, old second, history, earned)
    song = join_song(Song {
      first: history.follow(title, first.swap_remove(title) else []),
      second: history.follow(title, second.swap_remove(title) else []),
    })

    added = song_rows(song, earned.get(title) else [], tables.conflicts.size + 1, proof_only(facts))
    tables.add(title, added)
  }

  prove every title: Text {
    tables.is_right(facts_of(title, old first, old second, history, earned))
  } by {
    if not titles.has(title) {
      unknown_song(facts_of(title, old first, old second, history, earned))
    }
  }

  tables
}

fn Tables.add(edit self, title: Str, added: SongRows) {
  claim @agreed.has_gained(old @agreed, title, added.agreed)
  claim @conflicts.has_gained(old @conflicts, title, added.conflicts)
  claim @payable.has_gained(old @payable, title, added.payable)
  claim @held.has_gained(old @held, title, added.held)

  @agreed.add(title, added.agreed)
  @conflicts.add(title, added.conflicts)
  @payable.add(title, added.payable)
  @held.add(title, added.held)
  if edit @account is some(kept) {
    kept.payable.append(added.payable.map(row => (Text(title), row)))
  }

  @payable_total += added.payable.sum(row => row.amount)
  @held_total += added.held.sum(row => row.amount)
}

data SongRows {
  agreed: List<AgreedRow>,
  conflicts: List<ConflictRow>,
  payable: List<PayableRow>,
  held: List<HeldRow>,
}

// `first_number` is the number that the song's first conflict has in conflicts.csv.
fn song_rows(
  song: Song,
  earnings: [Earning],
  first_number: Int,
  facts: ProofOnly<Facts>,
) -> SongRows {
  proved require is_after_sales(song, facts) and earnings == facts.earnings
  claim facts.is_settled_by(result.payable, result.held)
  claim facts.is_agreed_in(result.agreed)
  claim facts.is_disputed_in(result.conflicts)
  claim names_its_conflicts(result.held, result.conflicts)

  found = reconcile(song)
  settled = settle(song, found.conflicts.map(conflict => conflict.region), earnings)
  proof same_money(song, facts)
  agreed = found.agreements.map(each => AgreedRow {
    publisher: each.label.publisher,
    share: each.label.share,
    region: each.region,
  })

  conflicts = List.filled_by(found.conflicts.size, at => ConflictRow {
    number: first_number + at,
    dispute: found.conflicts[at].label,
    region: found.conflicts[at].region,
  })

  proof same_agreements(song, facts, found.agreements, agreed)
  proof same_conflicts(song, facts, found.conflicts, conflicts)
  held = held_rows(settled, conflicts)
  SongRows { agreed, conflicts, payable: payable_rows(settled), held }
}

fn payable_rows(settled: Settlement) -> List<PayableRow> {
  claim every publisher: Text {
    payable_to(result, publisher) == cents_for(settled.payable, publisher)
  }

  claim payable_in_all(result) == total_cents(settled.payable)

  var payable = List<PayableRow>()
  for publisher, amount in settled.payable {
    if amount > 0 { payable.push(PayableRow { publisher, amount }) }
  }

  payable.sort_by(row => row.publisher[..])
  payable
}

fn held_rows(settled: Settlement, conflicts: [ConflictRow]) -> List<HeldRow> {
  proved require settled.rounding >= 0
  proved require every hold: Hold {
    is_listed(hold, conflicts.size) or cents_for(settled.held, hold) == 0
  }

  claim held_in_all(result) == total_cents(settled.held) + settled.rounding.units
  claim names_its_conflicts(result, conflicts)
  claim held_as_unclaimed(result) == cents_for(settled.held, :unclaimed)

  var held = List<HeldRow>()
  for at, conflict in conflicts {
    invariant held_in_all(held) == held_for_first(settled.held, at) and held_as_unclaimed(held) == 0

    proof one_more_conflict(settled.held, at)
    amount: Amount = settled.held.get(:conflict(at)) else 0
    if amount > 0 {
      held.push(HeldRow { cause: :conflict(conflict.number, conflict.dispute.reason), amount })
    }
  }

  proof all_holds(settled.held, conflicts.size)
  unclaimed: Amount = settled.held.get(:unclaimed) else 0
  if unclaimed > 0 { held.push(HeldRow { cause: :unclaimed, amount: unclaimed }) }
  if settled.rounding > 0 {
    held.push(HeldRow { cause: :rounding, amount: settled.rounding })
  }

  held
}

fn sorted_once(take names: List<Text>) -> List<Text> {
  claim every name: Text { result.has(name) == (old names).has(name) }
  claim every at, name in result { not result[..at].has(name) }

  names.sort()
  names.dedup()
  names
}
