// Turns the rows of a sales file into a history. It refuses rows that clash, and joins each deal's,
// so that a row for each right and country isn't followed through every song. A deal is what one
// seller sells of one song, or of its catalog, on one day.
import time { DayNumber }
import ./deal_order { regroup }
import ./pieces { Labeled }
import ./regions { Region }
import ./rights { Right, Rights }
import ./sales { History, Sale }
import ./territories { Territories }

// The rows so far. On one day, nobody sells one thing to two buyers, or buys what it has sold.
pub type SaleRows { rows: List<Sale> = [], sold: Map<(DayNumber, Text), SoldBySong> = Map() }

// What one publisher has sold on one day. Its catalog is under none.
type SoldBySong = Map<Text?, List<Purchase>>

// All the countries in which a buyer has bought these rights. Each new row is checked against
// these, and not against the earlier rows, of which a deal may have a thousand.
data Purchase { buyer: Text, rights: Rights, territories: Territories }

pub fn SaleRows.new() -> SaleRows { SaleRows {} }

pub data Clash { message: Text }

pub fn SaleRows.add(edit self, take sale: Sale) {
  if @is_sold_twice(sale) {
    fail Clash { message: "the seller has already sold this to another buyer on the same day" }
  }

  if @is_bought_after_selling(sale) {
    fail Clash { message: "{sale.buyer} sells and then buys the same thing on one day" }
  }

  edit by_song = @sold.get_or_insert((sale.day, sale.seller), Map())
  edit purchases = by_song.get_or_insert(sale.song, [])
  if edit purchases.first_where(each => each.rights == sale.rights and each.buyer == sale.buyer)
      is some(earlier) {
    earlier.territories = earlier.territories.union(sale.territories)
  } else {
    purchases.push(Purchase {
      buyer: sale.buyer,
      rights: sale.rights,
      territories: sale.territories,
    })
  }

  @rows.push(sale)
}

// A song may be sold just before the rest of a catalog. Otherwise, two buyers of one thing on one
// day are a mistake, and the order of the rows shouldn't decide who is paid.
fn SaleRows.is_sold_twice(self, sale: Sale) -> Bool {
  by_song = @sold.get((sale.day, sale.seller)) else return false
  [sale.song, none].any(song => {
    (by_song.get(song) else []).any(each => each.overlaps(sale) and each.buyer != sale.buyer)
  })
}

// If a publisher buys on a later row than it sells, the rows may be a chain that's listed
// backwards. And if they aren't, a register that already shows the purchase has it sold on.
fn SaleRows.is_bought_after_selling(self, sale: Sale) -> Bool {
  by_song = @sold.get((sale.day, sale.buyer)) else return false
  if sale.song is none {
    return by_song.any((_, purchases) => purchases.any(each => each.overlaps(sale)))
  }

  [sale.song, none].any(song => (by_song.get(song) else []).any(each => each.overlaps(sale)))
}

fn Purchase.overlaps(self, sale: Sale) -> Bool {
  @rights.overlaps(sale.rights) and @territories.overlaps(sale.territories)
}

// The sales in the file's order, which is also that of their warnings.
pub type Deals { pub readonly listed: List<Sale> }

// Rows that the file has together are joined at once, so that there are fewer to regroup, and so
// that regrouping can't part them.
pub fn Deals.of(take accepted: SaleRows) -> Deals {
  borrowed: List<read Sale> = accepted.rows.map(sale => sale)
  Deals { listed: join_adjacent_rows(borrowed) }
}

// Rows that the file has apart are joined once regrouping has brought them together.
pub fn Deals.into_history(take self) -> History { History(join_adjacent_rows(regroup(@listed))) }

fn join_adjacent_rows(listed: [read Sale]) -> List<Sale> {
  listed.chunks_by(sale => (sale.day, sale.seller[..], sale.song)).flat_map(deal => join_deal(deal))
}

// Joins each buyer's rows of a deal, into one for each right at most. No two buyers' rows overlap,
// so their order doesn't matter.
fn join_deal(deal: [read Sale]) -> List<Sale> {
  if deal.size == 1 { return [deal[0]] }
  var bought = Map<(Text, Right), Territories>()
  for sale in deal {
    for right in Right.all {
      if not sale.rights.has(right) { continue }
      edit territories = bought.get_or_insert((sale.buyer, right), sale.territories)
      territories = territories.union(sale.territories)
    }
  }

  parts = pieces.join(bought.map((key, territories) => Labeled {
    label: key.0,
    region: Region { ..deal[0].region(), rights: Rights.of([key.1]), territories },
  }))

  parts.map(part => Sale {
    ..deal[0],
    buyer: part.label,
    rights: part.region.rights,
    territories: part.region.territories,
  })
}
