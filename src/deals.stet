// Turns the rows of a sales file into a history. It refuses rows that clash, and joins each deal's,
// so that a row for each right and country isn't followed through every song. A deal is what one
// seller sells of one song, or of its catalog, on one day.
import time { DayNumber }
import ./pieces { Labeled }
import ./regions { Region, Spot }
import ./rights { Right, Rights }
import ./sales { History, Sale }
import ./territories { Country, Territories }

// The rows so far. On one day, nobody sells one thing to two buyers, or buys what it has sold.
pub type SaleRows { rows: List<Sale> = [], sold: Map<(DayNumber, Text), SoldBySong> = Map() }

// What one publisher has sold on one day. Its catalog is under none.
type SoldBySong = Map<Text?, List<Purchase>>

// All the countries in which a buyer has bought these rights. Each new row is checked against
// these, and not against the earlier rows, of which a deal may have a thousand.
data Purchase { buyer: Text, rights: Rights, territories: Territories }

pub fn SaleRows.new() -> SaleRows { SaleRows {} }

pub data Clash { message: Text }

pub fn SaleRows.add(edit self, take sale: Sale) {
  if @is_sold_twice(sale) {
    fail Clash { message: "the seller has already sold this to another buyer on the same day" }
  }

  if @is_bought_after_selling(sale) {
    fail Clash { message: "{sale.buyer} sells and then buys the same thing on one day" }
  }

  edit by_song = @sold.get_or_insert((sale.day, sale.seller), Map())
  edit purchases = by_song.get_or_insert(sale.song, [])
  if edit purchases.first_where(each => each.rights == sale.rights and each.buyer == sale.buyer)
      is some(earlier) {
    earlier.territories = earlier.territories.union(sale.territories)
  } else {
    purchases.push(Purchase {
      buyer: sale.buyer,
      rights: sale.rights,
      territories: sale.territories,
    })
  }

  @rows.push(sale)
}

// A song may be sold just before the rest of a catalog. Otherwise, two buyers of one thing on one
// day are a mistake, and the order of the rows shouldn't decide who is paid.
fn SaleRows.is_sold_twice(self, sale: Sale) -> Bool {
  by_song = @sold.get((sale.day, sale.seller)) else return false
  [sale.song, none].any(song => {
    (by_song.get(song) else []).any(each => each.overlaps(sale) and each.buyer != sale.buyer)
  })
}

// If a publisher buys on a later row than it sells, the rows may be a chain that's listed
// backwards. And if they aren't, a register that already shows the purchase has it sold on.
fn SaleRows.is_bought_after_selling(self, sale: Sale) -> Bool {
  by_song = @sold.get((sale.day, sale.buyer)) else return false
  if sale.song is none {
    return by_song.any((_, purchases) => purchases.any(each => each.overlaps(sale)))
  }

  [sale.song, none].any(song => (by_song.get(song) else []).any(each => each.overlaps(sale)))
}

fn Purchase.overlaps(self, sale: Sale) -> Bool {
  @rights.overlaps(sale.rights) and @territories.overlaps(sale.territories)
}

// The sales in the file's order.
pub type Deals { pub readonly listed: List<Sale> }

pub fn Deals.of(take accepted: SaleRows) -> Deals {
  Deals { listed: join_neighbors(accepted.rows) }
}

pub fn Deals.into_history(take self) -> History { History(gather(take @listed)) }

fn join_neighbors(listed: [Sale]) -> List<Sale> {
  listed.chunks_by(sale => (sale.day, sale.seller[..], sale.song)).flat_map(deal => join_rows(deal))
}

// Joins each buyer's rows of a deal, into one for each right at most. No two buyers' rows overlap,
// so their order doesn't matter.
fn join_rows(deal: [Sale]) -> List<Sale> {
  if deal.size == 1 { return copy deal }
  var bought = Map<(Text, Right), Territories>()
  for sale in deal {
    for right in Right.all {
      if not sale.rights.has(right) { continue }
      edit territories = bought.get_or_insert((sale.buyer, right), sale.territories)
      territories = territories.union(sale.territories)
    }
  }

  parts = pieces.join(bought.map((key, territories) => Labeled {
    label: key.0,
    region: Region { ..deal[0].region(), rights: Rights.of([key.1]), territories },
  }))

  parts.map(part => Sale {
    ..deal[0],
    buyer: part.label,
    rights: part.region.rights,
    territories: part.region.territories,
  })
}

// Joins each deal's rows wherever they are in the list, but keeps a row after those it depends on.
fn gather(take listed: List<Sale>) -> List<Sale> {
  rounds = rounds_of(listed)
  var deals = Map<(Int, DayNumber, Text, Text?), List<Sale>>()
  for at, sale in take listed {
    deals.get_or_insert((rounds[at], sale.day, sale.seller, sale.song), []).push(sale)
  }

  var joined = List<(Int, Sale)>()
  for (round, _, _, _), deal in deals {
    for sale in join_rows(deal) { joined.push((round, sale)) }
  }

  joined.sort_by_int(((round, _)) => round)
  joined.map(((_, sale)) => sale)
}

// True if what the later row moves could depend on the earlier one of that day: its seller bought
// some of the same thing there, or sold a song there before the rest of its catalog.
spec fn depends_on(later: Sale, earlier: Sale, spot: Spot) -> Bool {
  is_same_song = earlier.song is none or later.song is none or earlier.song == later.song
  later.day == earlier.day
    and later.reaches(spot)
    and earlier.reaches(spot)
    and ((earlier.buyer == later.seller and is_same_song)
      or (earlier.seller == later.seller and earlier.song is not none and later.song is none))
}

// Gives each row the first round of its day that's after those of the rows that it depends on. The
// rows of one round can be followed in any order.
fn rounds_of(listed: [Sale]) -> List<Int> {
  claim result.size == listed.size
  claim every later in 0..listed.size {
    every earlier in 0..later {
      every spot: Spot {
        if depends_on(listed[later], listed[earlier], spot) { result[earlier] < result[later] }
      }
    }
  }

  var rounds = List<Int>(), waits = Waits {}
  for at, sale in listed {
    invariant rounds.size == at
    invariant every earlier in 0..at { waits.has_row(listed[earlier], rounds[earlier]) }

    round = waits.round_for(sale)
    waits.add_row(sale, round)
    rounds.push(round)
  }

  rounds
}

// Some of a publisher's own sales on one day: those of one song, of any song, or of its catalog.
type Selling = (DayNumber, Text, Songs)
type Songs = one(Text) | any_one | catalog

// The sales that a row is one of.
fn kinds_of(sale: Sale) -> List<Selling> {
  title = sale.song else return [(sale.day, sale.seller, :catalog)]
  [(sale.day, sale.seller, :one(title)), (sale.day, sale.seller, :any_one)]
}

// The sales that have to wait for a row.
fn held_up_by(sale: Sale) -> List<Selling> {
  (day, buyer) = (sale.day, sale.buyer)
  title = sale.song else return [(day, buyer, :any_one), (day, buyer, :catalog)]
  [(day, buyer, :one(title)), (day, buyer, :catalog), (day, sale.seller, :catalog)]
}

// The countries in which sales have to wait for each round, by rights.
type Waits { by_kind: Map<Selling, Map<(Int, Rights), Territories>> = Map() }

spec fn Waits.has_country(
  self,
  kind: Selling,
  round: Int,
  rights: Rights,
  country: Country,
) -> Bool {
  @by_kind.get(kind) is some(waits)
    and waits.get((round, rights)) is some(territories)
    and territories.has(country)
}

spec fn Waits.has_row(self, sale: Sale, round: Int) -> Bool {
  every kind in held_up_by(sale) {
    every country: Country {
      if sale.territories.has(country) { @has_country(kind, round, sale.rights, country) }
    }
  }
}

fn Waits.add_row(edit self, sale: Sale, round: Int) {
  claim @has_row(sale, round)
  claim every other: Sale {
    every earlier: Int {
      if (old self).has_row(other, earlier) { @has_row(other, earlier) }
    }
  }

  for kind in held_up_by(sale) {
    edit waits = @by_kind.get_or_insert(kind, Map())
    edit territories = waits.get_or_insert((round, sale.rights), sale.territories)
    territories = territories.union(sale.territories)
  }
}

fn Waits.round_for(self, sale: Sale) -> Int {
  claim every other: Sale {
    every earlier: Int {
      every spot: Spot {
        if @has_row(other, earlier) and depends_on(sale, other, spot) { earlier < result }
      }
    }
  }

  kinds_of(sale).map(kind => @round_as(kind, sale)).max() else panic("a sale is of some kind")
}

fn Waits.round_as(self, kind: Selling, sale: Sale) -> Int {
  claim every earlier: Int {
    every rights: Rights {
      every spot: Spot {
        if @has_country(kind, earlier, rights, spot.country)
            and rights.has(spot.right)
            and sale.reaches(spot) {
          earlier < result
        }
      }
    }
  }

  waits = @by_kind.get(kind) else return 0
  var first = 0
  for (round, rights), territories in waits {
    invariant every key, done in waits {
      _rest.has(key)
        or key.0 < first
        or not (key.1.overlaps(sale.rights) and done.overlaps(sale.territories))
    }

    if rights.overlaps(sale.rights) and territories.overlaps(sale.territories) {
      first = max(first, round + 1)
    }
  }

  first
}
