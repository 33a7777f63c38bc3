// Brings the rows of each deal together, as far as the other rows of its day allow.
import time { DayNumber }
import ./regions { Spot }
import ./rights { Rights }
import ./sales { Sale }
import ./territories { Country, Territories }

// True if what the later row moves could depend on the earlier one of that day: its seller bought
// some of the same thing there, or sold a song there before the rest of its catalog.
spec fn depends_on(later: Sale, earlier: Sale, spot: Spot) -> Bool {
  is_same_song = earlier.song is none or later.song is none or earlier.song == later.song
  later.day == earlier.day
    and later.reaches(spot)
    and earlier.reaches(spot)
    and ((earlier.buyer == later.seller and is_same_song)
      or (earlier.seller == later.seller and earlier.song is not none and later.song is none))
}

// True if `order` has each position in `listed` once, and each row comes after the earlier ones
// that it depends on.
spec fn is_safe_order(order: [Size], listed: [Sale]) -> Bool {
  order.size == listed.size
    and every at in order { at < listed.size }
    and order.all_distinct(at => at)
    and every i, later in order {
      every j, earlier in order {
        every spot: Spot {
          if earlier < later and depends_on(listed[later], listed[earlier], spot) { j < i }
        }
      }
    }
}

pub fn regroup(listed: [Sale]) -> List<read Sale> {
  // No row is lost, repeated or changed, and each stays after those that it depends on.
  claim any order: List<Size> {
    is_safe_order(order, listed) and result == order.map(at => listed[at])
  }

  order = safe_order(listed)
  order.map(at => listed[at])
}

// Returns the rows' positions by round, and within a round by where their deals start.
fn safe_order(listed: [Sale]) -> List<Size> {
  claim is_safe_order(result, listed)

  rounds = rounds_of(listed)
  var starts = Map<(Int, DayNumber, Text, Text?), Size>()
  deal_starts = List.filled_by(listed.size, at => {
    sale = listed[at]
    starts.get_or_insert((rounds[at], sale.day, sale.seller, sale.song), at)
  })

  var order: List<Size> = List.filled_by(listed.size, at => at)
  order.sort_by_int(at => deal_starts[at])
  order.sort_by_int(at => rounds[at])
  order
}

// Gives each row the first round of its day that's after those of the rows that it depends on. The
// rows of one round can be followed in any order.
fn rounds_of(listed: [Sale]) -> List<Int> {
  claim result.size == listed.size
  claim every later in 0..listed.size {
    every earlier in 0..later {
      every spot: Spot {
        if depends_on(listed[later], listed[earlier], spot) { result[earlier] < result[later] }
      }
    }
  }

  var rounds = List<Int>(), waits = Waits {}
  for at, sale in listed {
    invariant rounds.size == at
    invariant every earlier in 0..at { waits.has_row(listed[earlier], rounds[earlier]) }

    round = waits.round_for(sale)
    waits.add_row(sale, round)
    rounds.push(round)
  }

  rounds
}

// Some of a publisher's own sales on one day: those of one song, of any song, or of its catalog.
type Selling = (DayNumber, Text, Songs)
type Songs = one(Text) | any_one | catalog

// The sales that a row is one of.
fn kinds_of(sale: Sale) -> List<Selling> {
  title = sale.song else return [(sale.day, sale.seller, :catalog)]
  [(sale.day, sale.seller, :one(title)), (sale.day, sale.seller, :any_one)]
}

// The sales that have to wait for a row.
fn held_up_by(sale: Sale) -> List<Selling> {
  (day, buyer) = (sale.day, sale.buyer)
  title = sale.song else return [(day, buyer, :any_one), (day, buyer, :catalog)]
  [(day, buyer, :one(title)), (day, buyer, :catalog), (day, sale.seller, :catalog)]
}

// The countries in which sales have to wait for each round, by rights.
type Waits { by_kind: Map<Selling, Map<(Int, Rights), Territories>> = Map() }

spec fn Waits.has_country(
  self,
  kind: Selling,
  round: Int,
  rights: Rights,
  country: Country,
) -> Bool {
  @by_kind.get(kind) is some(waits)
    and waits.get((round, rights)) is some(territories)
    and territories.has(country)
}

spec fn Waits.has_row(self, sale: Sale, round: Int) -> Bool {
  every kind in held_up_by(sale) {
    every country: Country {
      if sale.territories.has(country) { @has_country(kind, round, sale.rights, country) }
    }
  }
}

fn Waits.add_row(edit self, sale: Sale, round: Int) {
  claim @has_row(sale, round)
  claim every other: Sale {
    every earlier: Int {
      if (old self).has_row(other, earlier) { @has_row(other, earlier) }
    }
  }

  for kind in held_up_by(sale) {
    edit waits = @by_kind.get_or_insert(kind, Map())
    edit territories = waits.get_or_insert((round, sale.rights), sale.territories)
    territories = territories.union(sale.territories)
  }
}

fn Waits.round_for(self, sale: Sale) -> Int {
  claim every other: Sale {
    every earlier: Int {
      every spot: Spot {
        if @has_row(other, earlier) and depends_on(sale, other, spot) { earlier < result }
      }
    }
  }

  kinds_of(sale).map(kind => @round_as(kind, sale)).max() else panic("a sale is of some kind")
}

fn Waits.round_as(self, kind: Selling, sale: Sale) -> Int {
  claim every earlier: Int {
    every rights: Rights {
      every spot: Spot {
        if @has_country(kind, earlier, rights, spot.country)
            and rights.has(spot.right)
            and sale.reaches(spot) {
          earlier < result
        }
      }
    }
  }

  waits = @by_kind.get(kind) else return 0
  var first = 0
  for (round, rights), territories in waits {
    invariant every key, done in waits {
      _rest.has(key)
        or key.0 < first
        or not (key.1.overlaps(sale.rights) and done.overlaps(sale.territories))
    }

    if rights.overlaps(sale.rights) and territories.overlaps(sale.territories) {
      first = max(first, round + 1)
    }
  }

  first
}
