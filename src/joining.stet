// Joins a register's claims, so that the time to compare two registers depends on what they say,
// and not on how many rows they say it in.
import ./claims { Claim, recorded_share, recorded_total }
import ./regions { Spot, lies_in }

pub spec fn says_the_same(one: [Claim], other: [Claim]) -> Bool {
  every spot: Spot {
    recorded_total(one, spot) == recorded_total(other, spot) and every publisher: Text {
      recorded_share(one, publisher, spot) == recorded_share(other, publisher, spot)
    }
  }
}

pub fn join_claims(take entries: List<Claim>) -> List<Claim> {
  // Nobody's share changes anywhere.
  claim says_the_same(result, old entries)

  // Most songs' claims have one region, which is compared in one piece as it is.
  if entries.all(entry => entry.region == entries[0].region) { return entries }

  // The sorts bring together claims that differ only in their dates, then their countries, and then
  // their rights. One kind of join can make way for another, so they're repeated.
  loop {
    invariant says_the_same(entries, old entries)

    size = entries.size
    entries.sort_by(entry => {
      (entry.publisher[..], entry.region.rights, entry.region.territories, entry.region.period)
    })

    entries = join_neighbors(entries)
    entries.sort_by(entry => {
      (entry.publisher[..], entry.share, entry.region.period, entry.region.rights)
    })

    entries = join_neighbors(entries)
    entries.sort_by(entry => {
      (entry.publisher[..], entry.share, entry.region.period, entry.region.territories)
    })

    entries = join_neighbors(entries)
    if entries.size == size { return entries }
  }
}

fn join_neighbors(take entries: List<Claim>) -> List<Claim> {
  claim says_the_same(result, old entries)

  var joined = List<Claim>()
  for done, entry in take entries {
    invariant says_the_same(joined, (old entries)[..done])

    if joined.last() is some(last) and as_one(last, entry) is some(both) {
      joined[joined.size - 1] = both
    } else {
      joined.push(entry)
    }
  }

  joined
}

spec fn share_at(entry: Claim, spot: Spot) -> Int {
  if lies_in(spot, entry.region) { entry.share.units } else { 0 }
}

// Returns a claim that says what the two do together, if there is one.
fn as_one(one: Claim, other: Claim) -> Claim? {
  claim if result is some(both) {
    both.publisher == one.publisher == other.publisher and every spot: Spot {
      share_at(both, spot) == share_at(one, spot) + share_at(other, spot)
    }
  }

  if one.publisher != other.publisher { return none }
  if one.region == other.region { return Claim { ..one, share: one.share + other.share } }
  if one.share != other.share { return none }
  Claim { ..one, region: try one.region.joined_with(other.region) }
}
