// Why what's proved of a song after its sales is what the rules ask of its rows.
part of report

spec fn Tables.has_no_rows(self, title: Str) -> Bool {
  @payable.rows_of(title).is_empty()
    and @held.rows_of(title).is_empty()
    and @agreed.rows_of(title).is_empty()
    and @conflicts.rows_of(title).is_empty()
}

spec fn is_after_sales(song: Song, facts: Facts) -> Bool {
  has_followed(facts.sales, facts.title, facts.first, song.first)
    and has_followed(facts.sales, facts.title, facts.second, song.second)
    and every spot: Spot {
      claims.recorded_total(song.first, spot) == claims.recorded_total(facts.first, spot)
        and claims.recorded_total(song.second, spot) == claims.recorded_total(facts.second, spot)
    }
}

proof fn same_money(song: Song, facts: Facts) {
  require is_after_sales(song, facts)
  claim every publisher: Text {
    facts.cents(spot => facts.agreed_share(publisher, spot))
      == settlement.releasable_parts(song, publisher, facts.earnings) / 1_000_000
  }

  claim every publisher: Text {
    facts.cents(spot => facts.smaller_share(publisher, spot))
      == facts.earnings.sum(
        line => line.amount.units * claims.smaller_share(song, publisher, line.spot)
      ) / 1_000_000
  }

  claim facts.cents(spot => max(1_000_000 - facts.fuller_total(spot), 0))
    == settlement.unclaimed_parts(song, facts.earnings) / 1_000_000
  claim facts.earnings.sum(line => if facts.is_over(line.spot) { line.amount.units } else { 0 })
    == settlement.overclaimed_cents(song, facts.earnings)
}

proof fn same_agreements(
  song: Song,
  facts: Facts,
  found: [Labeled<Agreement>],
  agreed: [AgreedRow],
) {
  require is_after_sales(song, facts)
  require reconciliation.are_all_agreed(found, song)
  require agreed == found.map(each => AgreedRow {
    publisher: each.label.publisher,
    share: each.label.share,
    region: each.region,
  })

  claim facts.is_agreed_in(agreed)

  prove every spot: Spot {
    every publisher: Text {
      every share: Share {
        agreed.count(
          row => row.publisher == publisher and row.share == share and lies_in(spot, row.region)
        ) == label_count(found, Agreement { publisher, share }, spot)
      }
    }
  }
}

proof fn same_conflicts(
  song: Song,
  facts: Facts,
  found: [Labeled<Dispute>],
  conflicts: [ConflictRow],
) {
  require is_after_sales(song, facts)
  require reconciliation.are_described(found, song)
  require every spot: Spot {
    reconciliation.conflict_count(found, spot) == Int(claims.is_disputed(song, spot))
  }

  require conflicts.size == found.size
  require every at, row in conflicts {
    row.dispute == found[at].label and row.region == found[at].region
  }

  claim facts.is_disputed_in(conflicts)

  prove every spot: Spot { facts.is_disputed(spot) == claims.is_disputed(song, spot) }
  prove every spot: Spot {
    conflicts.count(row => lies_in(spot, row.region)) == reconciliation.conflict_count(found, spot)
  }
}

proof fn unknown_song(facts: Facts) {
  require facts.first.is_empty(), facts.second.is_empty(), facts.earnings.is_empty()
  claim facts.is_settled_by([], []) and facts.is_agreed_in([]) and facts.is_disputed_in([])

  sales.nothing_to_sell(facts.sales, facts.title)
}

// The cents that are held for a song's first few conflicts.
spec fn held_for_first(held: Map<Hold, Amount>, count: Int) -> Int {
  held.entry_list()
    .sum(entry => if entry.key is :conflict(at) and at < count { entry.value.units } else { 0 })
}

proof fn one_more_conflict(held: Map<Hold, Amount>, at: Size) {
  claim held_for_first(held, at + 1) == held_for_first(held, at) + cents_for(held, :conflict(at))
}

proof fn all_holds(held: Map<Hold, Amount>, count: Int) {
  require every hold: Hold { is_listed(hold, count) or cents_for(held, hold) == 0 }
  claim total_cents(held) == held_for_first(held, count) + cents_for(held, :unclaimed)

  prove every entry in held.entry_list() { is_listed(entry.key, count) or entry.value == 0 }
}
