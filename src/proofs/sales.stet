// Why working on pieces moves the right share at every spot.
part of sales

// A publisher's share once this sale has been followed.
spec fn Sale.resulting_share(
  self,
  entries: [Claim],
  is_partial: Bool,
  publisher: Str,
  spot: Spot,
) -> Int {
  moved = if is_partial { 0 } else { @moved_share(entries, spot) }
  recorded_share(entries, publisher, spot) + @gain(publisher, moved)
}

spec fn parts_total(parts: [Part], spot: Spot) -> Int {
  pieces.sum_at(parts, spot, label => label.1.units)
}

spec fn parts_share(parts: [Part], publisher: Str, spot: Spot) -> Int {
  pieces.sum_at(parts, spot, label => if label.0 == publisher { label.1.units } else { 0 })
}

proof fn same_parts(one: [Part], other: [Part]) {
  require pieces.has_same_labels(one, other)
  claim every spot: Spot { parts_total(one, spot) == parts_total(other, spot) } by {
    pieces.same_labels_same_sum(one, other, spot, label => label.1.units)
  }

  claim every spot: Spot {
    every publisher: Text {
      parts_share(one, publisher, spot) == parts_share(other, publisher, spot)
    }
  } by {
    pieces.same_labels_same_sum(one, other, spot, label => if label.0 == publisher {
      label.1.units
    } else {
      0
    })
  }
}

// True if `after` has what `before` has at the spot, and the resulting shares this many times.
spec fn adds_parts(
  sale: Sale,
  affected: [Claim],
  partial: [Region],
  before: [Part],
  after: [Part],
  spot: Spot,
  times: Int,
) -> Bool {
  times > 1
    or (parts_total(after, spot)
        == parts_total(before, spot) + if times == 1 { recorded_total(affected, spot) } else { 0 }
      and every publisher: Text {
        parts_share(after, publisher, spot)
          == parts_share(before, publisher, spot)
            + if times == 1 {
              sale.resulting_share(affected, is_covered(spot, partial), publisher, spot)
            } else {
              0
            }
      }
      and every label: (Name, Share) {
        label_count(after, label, spot) <= label_count(before, label, spot) + times
      })
}

spec fn is_divided(
  sale: Sale,
  affected: [Claim],
  partial: [Region],
  parts: [Part],
  spot: Spot,
  times: Int,
) -> Bool {
  adds_parts(sale, affected, partial, [], parts, spot, times)
}

// True if neither the sale nor the claims tell the piece's spots apart.
spec fn is_even(sale: Sale, affected: [Claim], piece: Piece) -> Bool {
  every spot: Spot {
    if lies_in(spot, piece.region) {
      sale.reaches(spot) == sale.reaches(piece.sample)
        and has_same_shares(affected, spot, piece.sample)
    }
  }
}

spec fn Sale.moved_the_day_before(self, affected: [Claim], spot: Spot) -> Int {
  if spot.day > @day { @moved_share(affected, Spot { ..spot, day: spot.day - 1 }) } else { 0 }
}

spec fn is_sold_before(sale: Sale, affected: [Claim], piece: Piece, sold: Int) -> Bool {
  every spot: Spot {
    if lies_in(spot, piece.region) and spot.day == piece.sample.day {
      sale.moved_the_day_before(affected, spot) == sold
    }
  }
}

spec fn is_cut_for(sale: Sale, affected: [Claim], timeline: Timeline) -> Bool {
  timeline.pieces.all(piece => is_even(sale, affected, piece))
    and (timeline.pieces.size == 0 or is_sold_before(sale, affected, timeline.pieces[0], 0))
}

proof fn uniform_for_sale(sale: Sale, affected: [Claim], partial: [Region], timeline: Timeline) {
  spec regions = affected.map(entry => entry.region) + [sale.region()] + partial

  require every piece in timeline.pieces { pieces.is_uniform(piece, regions) }
  require pieces.starts_first(timeline, regions)

  claim is_cut_for(sale, affected, timeline)
  claim every piece in timeline.pieces { pieces.is_uniform(piece, partial) }

  prove regions[affected.size] == sale.region()
  prove every piece in timeline.pieces { is_even(sale, affected, piece) } by {
    prove every spot: Spot {
      if lies_in(spot, piece.region) { has_same_shares(affected, spot, piece.sample) }
    } by {
      if lies_in(spot, piece.region) { claims.covered_alike(affected, spot, piece.sample) }
    }
  }
}

proof fn sold_in_piece(sale: Sale, affected: [Claim], piece: Piece, earlier: Int, spot: Spot) {
  require is_even(sale, affected, piece), is_sold_before(sale, affected, piece, earlier)
  require lies_in(spot, piece.region)
  decreases spot.day - first_day

  spec held = recorded_share(affected, sale.seller, piece.sample)
  claim sale.moved_share(affected, spot)
    == if piece.sample.day == sale.day and sale.reaches(piece.sample) {
      held
    } else {
      min(earlier, held)
    }

  if spot.day > piece.sample.day {
    sold_in_piece(sale, affected, piece, earlier, Spot { ..spot, day: spot.day - 1 })
  }
}

spec fn are_parts_of(one: [Claim], other: [Claim], both: [Claim]) -> Bool {
  every spot: Spot {
    recorded_total(one, spot) + recorded_total(other, spot) == recorded_total(both, spot)
      and every publisher: Text {
        recorded_share(one, publisher, spot) + recorded_share(other, publisher, spot)
          == recorded_share(both, publisher, spot)
      }
  }
}

proof fn only_affected_move(sale: Sale, affected: [Claim], rest: [Claim], entries: [Claim]) {
  require are_parts_of(rest, affected, entries), every entry in rest { not sale.affects(entry) }
  claim every spot: Spot {
    sale.moved_share(affected, spot) == sale.moved_share(entries, spot)
  } by {
    prove every place: Spot {
      if sale.reaches(place) { recorded_share(rest, sale.seller, place) == 0 }
    }

    same_share_same_move(sale, affected, entries, spot)
  }
}

// One claim that has begun by the day of the sale can't drop and rise again.
proof fn moves_all_of(sale: Sale, affected: [Claim], spot: Spot) {
  require affected.size == 1, affected[0].region.period.first <= sale.day
  decreases spot.day - first_day
  claim sale.moved_share(affected, spot)
    == if sale.reaches(spot) { recorded_share(affected, sale.seller, spot) } else { 0 }

  if spot.day > sale.day {
    moves_all_of(sale, affected, Spot { ..spot, day: spot.day - 1 })
  }
}

proof fn same_share_same_move(sale: Sale, one: [Claim], other: [Claim], spot: Spot) {
  require every place: Spot {
    if sale.reaches(place) {
      recorded_share(one, sale.seller, place) == recorded_share(other, sale.seller, place)
    }
  }

  decreases spot.day - first_day
  claim sale.moved_share(one, spot) == sale.moved_share(other, spot)

  if spot.day > sale.day {
    same_share_same_move(sale, one, other, Spot { ..spot, day: spot.day - 1 })
  }
}

proof fn only_parties_matter(sale: Sale, recorded: [Claim]) {
  spec parties = recorded.filter(entry => sale.is_party_to(entry))
  claim every spot: Spot {
    if sale.reaches(spot) {
      sale.is_partial(parties, spot) == sale.is_partial(recorded, spot)
    }
  }
}

proof fn partial_throughout(sale: Sale, parties: [Claim], piece: Piece) {
  require pieces.is_uniform(piece, parties.map(entry => Region {
    ..entry.region,
    period: Period {},
  }))

  claim every spot: Spot {
    if lies_in(spot, piece.region) {
      sale.is_partial(parties, spot) == sale.is_partial(parties, piece.sample)
    }
  } by {
    if lies_in(spot, piece.region) and sale.day > first_day {
      claims.covered_alike(
        parties,
        Spot { ..spot, day: sale.day },
        Spot { ..piece.sample, day: sale.day },
      )
      claims.covered_alike(
        parties,
        Spot { ..spot, day: sale.day - 1 },
        Spot { ..piece.sample, day: sale.day - 1 },
      )
    }
  }
}

spec fn positions_of(index: Index, name: Str) -> [Size] {
  if index.get(name) is some(found) { found } else { [] }
}

spec fn is_rising(positions: [Size]) -> Bool {
  every j in 0..positions.size {
    every i in 0..j { positions[i] < positions[j] }
  }
}

spec fn is_indexed(sales: [Sale], of_song: Index, of_catalog: Index) -> Bool {
  every name: Text {
    is_rising(positions_of(of_song, name))
      and is_rising(positions_of(of_catalog, name))
      and every at in positions_of(of_song, name) { at < sales.size and sales[at].song == name }
      and every at in positions_of(of_catalog, name) {
        at < sales.size and sales[at].song is none and sales[at].seller == name
      }
  }
    and every at, sale in sales {
      if sale.song is some(title) {
        positions_of(of_song, title).has(at)
      } else {
        positions_of(of_catalog, sale.seller).has(at)
      }
    }
}

spec fn has_no_share(entries: [Claim], publisher: Str) -> Bool {
  every spot: Spot { recorded_share(entries, publisher, spot) == 0 }
}

spec fn History.is_catalog_sale(self, at: Int, seller: Str, from: Int) -> Bool {
  0 <= from <= at < @sales.size and @sales[at].song is none and @sales[at].seller == seller
}

spec fn History.are_ahead(self, upcoming: Upcoming, from: Int) -> Bool {
  every seller, at in upcoming { @is_catalog_sale(at, seller, from) }
}

// True if none of the publisher's catalog sales, from that position on, can be missed.
spec fn History.is_awaited(self, upcoming: Upcoming, publisher: Str, from: Int) -> Bool {
  every at in 0..@sales.size {
    if @is_catalog_sale(at, publisher, from) {
      upcoming.get(publisher) is some(next) and next <= at
    }
  }
}

spec fn History.awaits_owners(self, upcoming: Upcoming, entries: [Claim], from: Int) -> Bool {
  every publisher: Text {
    has_no_share(entries, publisher) or @is_awaited(upcoming, publisher, from)
  }
}

// True if the sale is of another song, or its seller has no share of this one.
spec fn Sale.passes_by(self, title: Str, entries: [Claim]) -> Bool {
  not @is_of(title) or has_no_share(entries, @seller)
}

proof fn sold_is_moved(
  sale: Sale,
  earlier: [Sale],
  title: Str,
  recorded: [Claim],
  now: [Claim],
  spot: Spot,
) {
  require has_followed(earlier, title, recorded, now)
  decreases spot.day - first_day
  claim sold_share(sale, earlier, title, recorded, spot)
    == if sale.applies_to(title, recorded, spot) { sale.moved_share(now, spot) } else { 0 }

  if spot.day > sale.day {
    sold_is_moved(sale, earlier, title, recorded, now, Spot { ..spot, day: spot.day - 1 })
  }
}

proof fn follow_sale(
  sales: [Sale],
  title: Str,
  recorded: [Claim],
  before: [Claim],
  after: [Claim],
) {
  require sales.size > 0

  spec sale = sales[sales.size - 1]

  require has_followed(sales[..sales.size - 1], title, recorded, before)
  require every spot: Spot {
    every publisher: Text {
      recorded_share(after, publisher, spot)
        == if sale.is_of(title) {
          sale.resulting_share(before, sale.is_partial(recorded, spot), publisher, spot)
        } else {
          recorded_share(before, publisher, spot)
        }
    }
  }

  claim has_followed(sales, title, recorded, after)

  prove every spot: Spot {
    sold_share(sale, sales[..sales.size - 1], title, recorded, spot)
      == if sale.applies_to(title, recorded, spot) { sale.moved_share(before, spot) } else { 0 }
  } by {
    sold_is_moved(sale, sales[..sales.size - 1], title, recorded, before, spot)
  }
}

proof fn skip_sales(
  sales: [Sale],
  from: Int,
  to: Int,
  title: Str,
  recorded: [Claim],
  now: [Claim],
) {
  require 0 <= from <= to <= sales.size, has_followed(sales[..from], title, recorded, now)
  require every at in from..to { sales[at].passes_by(title, now) }
  decreases to - from
  claim has_followed(sales[..to], title, recorded, now)

  if from < to {
    skip_sales(sales, from, to - 1, title, recorded, now)
    follow_sale(sales[..to], title, recorded, now, now)
  }
}

// Sales give nobody a share of a song that the register doesn't have.
pub proof fn nothing_to_sell(sales: [Sale], title: Str) {
  claim has_followed(sales, title, [], [])

  skip_sales(sales, 0, sales.size, title, [], [])
}
