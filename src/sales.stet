// Follows catalog sales, so that a register that still names the seller can agree with one that
// names the buyer.
import time { DayNumber }
import ./claims { Claim, Share }
import ./comparison { Owners }
import ./pieces { Labeled }
import ./regions { Period, Region }
import ./rights { Rights }
import ./territories { Territories }

pub data Sale {
  day: DayNumber,  // the first day whose earnings are the buyer's
  seller: Text,
  buyer: Text,
  song: Text?,  // none for the seller's whole catalog
  rights: Rights,
  territories: Territories,
}

pub fn Sale.region(self) -> Region {
  Region { period: Period { first: @day }, rights: @rights, territories: @territories }
}

// Gives the buyer the share that the seller had on the day of the sale, for as long as the seller's
// claims keep it up. Whatever the seller gains later wasn't there to be sold.
fn Sale.apply(self, edit entries: List<Claim>) {
  region = @region()
  affected = entries.filter(entry => @affects(entry))
  if affected.is_empty() { return }

  var divided = List<Labeled<(Text, Share)>>()
  for timeline in pieces.cut(affected.map(entry => entry.region) + [region]) {
    var sold: Share = 0
    for piece in timeline.pieces {
      recorded = Owners.at(affected, piece.sample).total
      is_day_of_sale = piece.sample.day == @day and region.covers(piece.sample)
      sold = if is_day_of_sale { recorded } else { min(sold, recorded) }
      kept: Share = recorded - sold
      if sold > 0 {
        divided.push(Labeled { label: (@buyer, sold), region: piece.region })
      }

      if kept > 0 {
        divided.push(Labeled { label: (@seller, kept), region: piece.region })
      }
    }
  }

  entries.retain(entry => not @affects(entry))
  for part in pieces.join(divided) {
    entries.push(Claim { publisher: part.label.0, share: part.label.1, region: part.region })
  }
}

fn Sale.affects(self, entry: Claim) -> Bool {
  entry.publisher == @seller and entry.region.overlaps(@region())
}

// All the sales in the order that they happened. The maps hold rising positions in that list, so
// that following one song doesn't visit every sale.
pub type History {
  sales: List<Sale>,
  of_song: Map<Text, List<Size>>,
  of_catalog: Map<Text, List<Size>>,
}

// Sales on the same day happen in the order given.
pub fn History.new(take sales: List<Sale>) -> History {
  sales.sort_by_int(sale => sale.day)
  var of_song = Map<Text, List<Size>>(), of_catalog = Map<Text, List<Size>>()
  for at, sale in sales {
    if sale.song is some(title) {
      of_song.get_or_insert(title, []).push(at)
    } else {
      of_catalog.get_or_insert(sale.seller, []).push(at)
    }
  }

  History { sales, of_song, of_catalog }
}

// Returns one register's claims on a song as they stand after all the sales.
pub fn History.follow(self, title: Str, take entries: List<Claim>) -> List<Claim> {
  var from = 0
  while @next_sale(title, entries, from) is some(at) {
    @sales[at].apply(edit entries)
    from = at + 1
  }

  entries
}

// Finds the first sale, from that position on, of this song or of a claimant's catalog.
fn History.next_sale(self, title: Str, entries: [Claim], from: Int) -> Size? {
  var candidates = entries.filter_map(entry => first_from(@of_catalog, entry.publisher, from))
  if first_from(@of_song, title, from) is some(at) { candidates.push(at) }
  candidates.min()
}

fn first_from(index: Map<Text, List<Size>>, name: Str, from: Int) -> Size? {
  positions = try index.get(name)
  positions.get(positions.partition_point(at => at < from))
}
