// Follows catalog sales, so that a register that still names the seller can agree with one that
// names the buyer.
part proofs/sales

import time { DayNumber }
import ./claims { Claim, Name, Share, has_same_shares, recorded_share, recorded_total }
import ./comparison { Owners }
import ./pieces { Labeled, Piece, Timeline, count_at, is_covered, label_count, total_count_at }
import ./regions { Period, Region, Spot, first_day, lies_in }
import ./rights { Rights }
import ./territories { Territories }

pub data Sale {
  day: DayNumber,  // the first day whose earnings are the buyer's
  seller: Name,
  buyer: Name,
  song: Name?,  // none for the seller's whole catalog
  rights: Rights,
  territories: Territories,
} where seller != buyer

pub fn Sale.region(self) -> Region {
  Region { period: Period { first: @day }, rights: @rights, territories: @territories }
}

pub spec fn Sale.reaches(self, spot: Spot) -> Bool {
  spot.day >= @day and @rights.has(spot.right) and @territories.has(spot.country)
}

// True if a register's own rows show that the seller kept a part of the spot's right and country.
// The spot's day doesn't matter. `first_day` stands for "since always", so nothing changes on it.
spec fn Sale.is_partial(self, recorded: [Claim], spot: Spot) -> Bool {
  if @day == first_day { return false }
  (before, after) = (Spot { ..spot, day: @day - 1 }, Spot { ..spot, day: @day })
  recorded_share(recorded, @buyer, after) > recorded_share(recorded, @buyer, before)
    and recorded_share(recorded, @seller, after) != recorded_share(recorded, @seller, before)
    and recorded_share(recorded, @seller, after) > 0
}

// Finds which of the sale's rights and countries it's partial in. Each region has every day.
fn Sale.partial_regions(self, recorded: [Claim]) -> List<Region> {
  claim every spot: Spot {
    if @reaches(spot) { is_covered(spot, result) == @is_partial(recorded, spot) }
  }

  // The buyer's share can only rise where one of its claims begins.
  may_rise = recorded.any(entry => entry.region.period.first == @day and entry.publisher == @buyer)
  if @day == first_day or not may_rise { return [] }

  parties = recorded.filter(entry => @is_party_to(entry))
  scopes = parties.map(entry => Region { ..entry.region, period: Period {} })
  var partial = List<Region>()
  timelines = pieces.cut(scopes)
  for done, timeline in timelines {
    invariant every spot: Spot {
      is_covered(spot, partial)
        == (total_count_at(timelines[..done], spot) > 0 and @is_partial(parties, spot))
    }

    for at, piece in timeline.pieces {
      invariant every spot: Spot {
        is_covered(spot, partial)
          == (total_count_at(timelines[..done], spot) + count_at(timeline.pieces[..at], spot) > 0
            and @is_partial(parties, spot))
      }

      proof partial_throughout(self, parties, piece)
      before = Owners.at(parties, Spot { ..piece.sample, day: @day - 1 })
      after = Owners.at(parties, Spot { ..piece.sample, day: @day })
      if @shows_part_kept(before, after) { partial.push(piece.region) }
    }
  }

  proof only_parties_matter(self, recorded)
  prove every spot: Spot { is_covered(spot, partial) == @is_partial(parties, spot) } by {
    if not is_covered(spot, scopes) {
      prove every entry in parties { not lies_in(Spot { ..spot, day: @day }, entry.region) }
    }
  }

  partial
}

fn Sale.shows_part_kept(self, before: Owners, after: Owners) -> Bool {
  kept = after.share(@seller)
  after.share(@buyer) > before.share(@buyer) and kept != before.share(@seller) and kept > 0
}

// The least that the seller has on any day from the sale's to the spot's.
spec fn Sale.moved_share(self, entries: [Claim], spot: Spot) -> Int {
  decreases spot.day - first_day
  claim 0 <= result <= recorded_share(entries, @seller, spot)

  if not @reaches(spot) { return 0 }
  held = recorded_share(entries, @seller, spot)
  if spot.day == @day {
    held
  } else {
    min(held, @moved_share(entries, Spot { ..spot, day: spot.day - 1 }))
  }
}

// What a publisher gains if the sale moves this much.
spec fn Sale.gain(self, publisher: Str, moved: Int) -> Int {
  if publisher == @buyer { moved } else if publisher == @seller { -moved } else { 0 }
}

// Gives the buyer the share that the seller had on the day of the sale, for as long as the seller's
// claims keep it up. Whatever the seller gains later wasn't there to be sold. Nothing moves where
// the register's own rows, `recorded`, show that the seller kept a part. Returns false if the
// seller has no claim that the sale reaches.
fn Sale.apply(self, recorded: [Claim], edit entries: List<Claim>) -> Bool {
  claim every spot: Spot {
    recorded_total(entries, spot) == recorded_total(old entries, spot)
  }

  claim every spot: Spot {
    every publisher: Text {
      recorded_share(entries, publisher, spot)
        == @resulting_share(old entries, @is_partial(recorded, spot), publisher, spot)
    }
  }

  claim result or every spot: Spot { @moved_share(old entries, spot) == 0 }

  affected = @take_affected(edit entries)
  proof only_affected_move(self, affected, entries, old entries)
  if affected.is_empty() { return false }

  partial = @partial_regions(recorded)
  if affected.size == 1 and affected[0].region.period.first <= @day and partial.is_empty() {
    prove every spot: Spot {
      @moved_share(affected, spot)
        == if @reaches(spot) { recorded_share(affected, @seller, spot) } else { 0 }
    } by {
      moves_all_of(self, affected, spot)
    }

    @hand_over(affected[0], edit entries)
  } else {
    entries.append(@transfer(affected, partial))
  }

  true
}

// Takes out the seller's claims that the sale reaches.
fn Sale.take_affected(self, edit entries: List<Claim>) -> List<Claim> {
  claim every entry in result { @affects(entry) }
  claim every entry in entries { not @affects(entry) }
  claim are_parts_of(entries, result, old entries)

  var affected = List<Claim>()
  for at in reverse 0..entries.size {
    invariant at <= entries.size and every i in at..entries.size { not @affects(entries[i]) }
    invariant are_parts_of(entries, affected, old entries)

    if @affects(entries[at]) { affected.push(entries.swap_remove(at)) }
  }

  affected
}

// Gives the buyer all of a claim that the sale reaches, and leaves the seller the rest. That's the
// usual case, and it's much quicker than `transfer`.
fn Sale.hand_over(self, entry: Claim, edit entries: List<Claim>) {
  proved require @affects(entry) and entry.region.period.first <= @day
  claim every spot: Spot {
    recorded_total(entries, spot)
      == recorded_total(old entries, spot) + recorded_total([entry], spot)
  }

  claim every spot: Spot {
    every publisher: Text {
      owner = if @reaches(spot) { @buyer } else { @seller }
      recorded_share(entries, publisher, spot)
        == recorded_share(old entries, publisher, spot)
          + if publisher == owner and lies_in(spot, entry.region) { entry.share.units } else { 0 }
    }
  }

  (sold, unsold) = @split(entry.region)
  entries.push(Claim { ..entry, publisher: @buyer, region: sold })
  for region in unsold { entries.push(Claim { ..entry, region }) }
}

// Returns the part of a region that the sale reaches, and the parts that it doesn't.
fn Sale.split(self, region: Region) -> (Region, List<Region>) {
  proved require region.period.first <= @day <= region.period.last
  claim every spot: Spot {
    lies_in(spot, result.0) == (lies_in(spot, region) and @reaches(spot))
  }

  claim every spot: Spot {
    result.1.count(part => lies_in(spot, part)) == Int(lies_in(spot, region) and not @reaches(spot))
  }

  Region { period, rights, territories } = region
  sold = Region {
    period: Period { first: @day, last: period.last },
    rights: rights.intersection(@rights),
    territories: territories.intersection(@territories),
  }

  var unsold = List<Region>()
  if period.first < @day {
    unsold.push(Region { ..sold, period: Period { first: period.first, last: @day - 1 } })
  }

  if sold.territories != territories {
    unsold.push(Region { ..sold, period, territories: territories.without(@territories) })
  }

  if sold.rights != rights {
    unsold.push(Region { ..region, rights: rights.without(@rights) })
  }

  (sold, unsold)
}

// Does what `apply` says for any claims that are all the seller's.
fn Sale.transfer(self, affected: [Claim], partial: [Region]) -> List<Claim> {
  proved require every entry in affected { entry.publisher == @seller }
  claim every spot: Spot {
    recorded_total(result, spot) == recorded_total(affected, spot)
  }

  claim every spot: Spot {
    every publisher: Text {
      recorded_share(result, publisher, spot)
        == @resulting_share(affected, is_covered(spot, partial), publisher, spot)
    }
  }

  regions = affected.map(entry => entry.region) + [@region()] + partial
  timelines = pieces.cut(regions)
  var divided = List<Part>()
  for done, timeline in timelines {
    invariant every spot: Spot {
      is_divided(self, affected, partial, divided, spot, total_count_at(timelines[..done], spot))
    }

    prove every spot: Spot { total_count_at(timelines[..done + 1], spot) <= 1 }
    proof uniform_for_sale(self, affected, partial, timeline)
    @divide(affected, partial, timeline, edit divided)
  }

  prove pieces.has_no_repeats(divided)
  prove every spot: Spot { parts_total(divided, spot) == recorded_total(affected, spot) }
  prove every spot: Spot {
    every publisher: Text {
      parts_share(divided, publisher, spot)
        == @resulting_share(affected, is_covered(spot, partial), publisher, spot)
    }
  }

  spec before = divided
  joined = pieces.join(divided)
  proof same_parts(joined, before)
  joined.map(part => Claim { publisher: part.label.0, share: part.label.1, region: part.region })
}

// A publisher's share of a region.
type Part = Labeled<(Name, Share)>

// Adds the buyer's and the seller's parts of each piece.
fn Sale.divide(
  self,
  affected: [Claim],
  partial: [Region],
  timeline: Timeline,
  edit divided: List<Part>,
) {
  proved require every entry in affected { entry.publisher == @seller }
  proved require is_cut_for(self, affected, timeline)
  proved require every piece in timeline.pieces { pieces.is_uniform(piece, partial) }
  claim every spot: Spot {
    adds_parts(self, affected, partial, old divided, divided, spot, count_at(timeline.pieces, spot))
  }

  region = @region()
  var sold: Share = 0
  for at, piece in timeline.pieces {
    invariant at == timeline.pieces.size
      or is_sold_before(self, affected, timeline.pieces[at], sold.units)
    invariant every spot: Spot {
      adds_parts(
        self,
        affected,
        partial,
        old divided,
        divided,
        spot,
        count_at(timeline.pieces[..at], spot),
      )
    }

    recorded = Owners.at(affected, piece.sample).total
    is_day_of_sale = piece.sample.day == @day and region.covers(piece.sample)
    prove every spot: Spot {
      every publisher: Text {
        recorded_share(affected, publisher, spot)
          == if publisher == @seller { recorded_total(affected, spot) } else { 0 }
      }
    }

    spec earlier = sold.units
    sold = if is_day_of_sale { recorded } else { min(sold, recorded) }
    prove every spot: Spot {
      if lies_in(spot, piece.region) { sold.units == @moved_share(affected, spot) }
    } by {
      sold_in_piece(self, affected, piece, earlier, spot)
    }

    moved: Share = if partial.any(each => each.covers(piece.sample)) { 0 } else { sold }
    @add_parts(piece.region, moved, recorded - moved, edit divided)
  }
}

fn Sale.add_parts(self, region: Region, sold: Share, kept: Share, edit divided: List<Part>) {
  claim every spot: Spot {
    parts_total(divided, spot)
      == parts_total(old divided, spot)
        + if lies_in(spot, region) { sold.units + kept.units } else { 0 }
  }

  claim every spot: Spot {
    every publisher: Text {
      parts_share(divided, publisher, spot)
        == parts_share(old divided, publisher, spot)
          + if not lies_in(spot, region) {
            0
          } else if publisher == @buyer {
            sold.units
          } else if publisher == @seller {
            kept.units
          } else {
            0
          }
    }
  }

  claim every spot: Spot {
    every label: (Name, Share) {
      label_count(divided, label, spot)
        <= label_count(old divided, label, spot) + Int(lies_in(spot, region))
    }
  }

  if sold > 0 { divided.push(Labeled { label: (@buyer, sold), region }) }
  if kept > 0 { divided.push(Labeled { label: (@seller, kept), region }) }
}

// True of the seller's and the buyer's claims on any of the sale's rights and countries.
fn Sale.is_party_to(self, entry: Claim) -> Bool {
  entry.region.territories.overlaps(@territories)
    and entry.region.rights.overlaps(@rights)
    and (entry.publisher == @seller or entry.publisher == @buyer)
}

fn Sale.affects(self, entry: Claim) -> Bool {
  entry.region.overlaps(@region()) and entry.publisher == @seller
}

// Rule 5 in full: a publisher's share of a song after these sales, taken in order.
pub spec fn share_after(
  sales: [Sale],
  title: Str,
  entries: [Claim],
  publisher: Str,
  spot: Spot,
) -> Int {
  decreases (sales.size, 0)

  last = sales.last() else return recorded_share(entries, publisher, spot)
  earlier = sales[..sales.size - 1]
  share_after(earlier, title, entries, publisher, spot)
    + last.gain(publisher, sold_share(last, earlier, title, entries, spot))
}

// The least that the earlier sales left the seller on any day from the sale's to the spot's, or
// nothing if the register shows that the seller kept a part.
spec fn sold_share(sale: Sale, earlier: [Sale], title: Str, entries: [Claim], spot: Spot) -> Int {
  decreases (earlier.size, spot.day - first_day + 1)

  if not sale.applies_to(title, entries, spot) { return 0 }
  held = share_after(earlier, title, entries, sale.seller, spot)
  if spot.day == sale.day { return held }
  min(held, sold_share(sale, earlier, title, entries, Spot { ..spot, day: spot.day - 1 }))
}

pub spec fn has_followed(sales: [Sale], title: Str, recorded: [Claim], now: [Claim]) -> Bool {
  every spot: Spot {
    every publisher: Text {
      recorded_share(now, publisher, spot) == share_after(sales, title, recorded, publisher, spot)
    }
  }
}

spec fn Sale.is_of(self, title: Str) -> Bool { @song is none or @song == title }

spec fn Sale.applies_to(self, title: Str, recorded: [Claim], spot: Spot) -> Bool {
  @is_of(title) and @reaches(spot) and not @is_partial(recorded, spot)
}

// Rising positions in a list of sales, by a song's title or a seller's name.
type Index = Map<Text, List<Size>>

// All the sales in the order that they happened. They're indexed so that following one song doesn't
// visit every sale.
pub type History { pub readonly sales: List<Sale>, of_song: Index, of_catalog: Index }
  claim is_indexed(@sales, @of_song, @of_catalog)

pub fn History.new(take sales: List<Sale>) -> History {
  // Sales happen in order of date, and those on the same day in the order given.
  claim every at in 1..result.sales.size { result.sales[at - 1].day <= result.sales[at].day }
  claim is_permutation(result.sales, old sales)
  claim keeps_ties(result.sales, old sales, (one, other) => one.day < other.day)

  sales.sort_by_int(sale => sale.day)
  var of_song = Index(), of_catalog = Index()
  for at, sale in sales {
    invariant is_indexed(sales[..at], of_song, of_catalog)

    if sale.song is some(title) {
      of_song.get_or_insert(title, []).push(at)
    } else {
      of_catalog.get_or_insert(sale.seller, []).push(at)
    }
  }

  History { sales, of_song, of_catalog }
}

// Returns one register's claims on a song as they stand after all the sales.
pub fn History.follow(self, title: Str, take entries: List<Claim>) -> List<Claim> {
  claim has_followed(@sales, title, old entries, result)

  // No share is created or lost.
  claim every spot: Spot {
    recorded_total(result, spot) == recorded_total(old entries, spot)
  }

  // Only a buyer gains and only a seller loses, only where and when its sale reaches, and never
  // where the register shows that the seller kept a part.
  claim every spot: Spot {
    every publisher: Text {
      (recorded_share(result, publisher, spot) <= recorded_share(old entries, publisher, spot)
          or any sale in @sales {
            sale.buyer == publisher and sale.applies_to(title, old entries, spot)
          })
        and (recorded_share(result, publisher, spot) >= recorded_share(old entries, publisher, spot)
          or any sale in @sales {
            sale.seller == publisher and sale.applies_to(title, old entries, spot)
          })
    }
  }

  recorded = copy entries
  var from = 0, upcoming = Upcoming()
  for done, entry in entries {
    invariant every earlier in entries[..done] { @is_awaited(upcoming, earlier.publisher, 0) }

    @look_ahead(edit upcoming, entry.publisher, 0)
  }

  while @next_sale(title, upcoming, from) is some(at) {
    // The entries are what all the sales before `from` leave, including those that were skipped.
    invariant 0 <= from <= @sales.size and has_followed(@sales[..from], title, old entries, entries)
    invariant @are_ahead(upcoming, from) and @awaits_owners(upcoming, entries, from)

    proof skip_sales(@sales, from, at, title, old entries, entries)
    spec before = entries
    sale = @sales[at]
    is_affected = sale.apply(recorded, edit entries)
    proof follow_sale(@sales[..at + 1], title, old entries, before, entries)
    from = at + 1
    @look_ahead(edit upcoming, sale.seller, from)
    if is_affected { @look_ahead(edit upcoming, sale.buyer, from) }
  }

  proof skip_sales(@sales, from, @sales.size, title, old entries, entries)
  entries
}

// The position of the next sale of each of a song's owners' catalogs. A sale only changes its own
// two parties', so the others aren't looked up again.
type Upcoming = Map<Text, Size>

fn History.look_ahead(self, edit upcoming: Upcoming, publisher: Str, from: Int) {
  proved require from >= 0
  claim @is_awaited(upcoming, publisher, from)
  claim if upcoming.get(publisher) is some(at) { @is_catalog_sale(at, publisher, from) }
  claim every other: Text {
    other == publisher or upcoming.get(other) == (old upcoming).get(other)
  }

  if first_from(@of_catalog, publisher, from) is some(at) {
    upcoming[publisher] = at
  } else {
    _ = upcoming.swap_remove(publisher)
  }
}

// Finds the first sale, from that position on, of this song or of an owner's catalog.
fn History.next_sale(self, title: Str, upcoming: Upcoming, from: Int) -> Size? {
  proved require from >= 0 and @are_ahead(upcoming, from)
  claim if result is some(at) { from <= at < @sales.size and @sales[at].is_of(title) }
  claim every _, at in upcoming { result is some(first) and first <= at }
  claim every at in from..min(result else @sales.size, @sales.size) { @sales[at].song != title }

  var first = first_from(@of_song, title, from)
  for _, at in upcoming { first = min(at, first else at) }
  first
}

fn first_from(index: Index, name: Str, from: Int) -> Size? {
  claim if is_rising(positions_of(index, name)) {
    every at in positions_of(index, name) { at < from or (result is some(first) and first <= at) }
  }

  claim if is_rising(positions_of(index, name)) and result is some(first) {
    first >= from and positions_of(index, name).has(first)
  }

  positions = try index.get(name)
  positions.get(positions.partition_point(at => at < from))
}
