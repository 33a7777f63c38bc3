// Joins a register's claims, so that the time to compare two registers depends on what they say,
// and not on how many rows they say it in.
import ./claims { Claim, Song, recorded_share, recorded_total }
import ./regions { Region, Spot, lies_in }

pub spec fn says_the_same(one: [Claim], other: [Claim]) -> Bool {
  every spot: Spot {
    recorded_total(one, spot) == recorded_total(other, spot) and every publisher: Text {
      recorded_share(one, publisher, spot) == recorded_share(other, publisher, spot)
    }
  }
}

// Most songs have no more regions than this, and are quicker to compare as they are.
const few_regions = 4

pub fn join_song(take song: Song) -> Song {
  // Nobody's share changes anywhere.
  claim says_the_same(result.first, (old song).first)
    and says_the_same(result.second, (old song).second)

  if has_few_regions(song) { return song }
  Song { first, second } = take song
  Song { first: join_claims(first), second: join_claims(second) }
}

fn has_few_regions(song: Song) -> Bool {
  var seen = List<Region>()
  for entries in [song.first[..], song.second[..]] {
    for entry in entries {
      seen.push_unique(entry.region)
      if seen.size > few_regions { return false }
    }
  }

  true
}

fn join_claims(take entries: List<Claim>) -> List<Claim> {
  claim says_the_same(result, old entries)

  entries.sort_by(entry => entry.publisher[..])
  var joined = List<Claim>(), own = List<Claim>()
  joined.reserve(entries.size)
  spec sorted = entries
  for done, entry in take entries {
    invariant says_the_same(joined + own, sorted[..done])

    if own.size > 0 and own[0].publisher != entry.publisher { move_joined(edit own, edit joined) }
    own.push(entry)
  }

  move_joined(edit own, edit joined)
  joined
}

// Joins one publisher's claims, and moves them to `joined`. The sorts bring together those that
// differ only in their dates, then their countries, and then their rights. One kind of join can
// make way for another, so they're repeated.
fn move_joined(edit own: List<Claim>, edit joined: List<Claim>) {
  claim own.is_empty() and says_the_same(joined, old joined + old own)

  while own.size > 1 {
    invariant says_the_same(own, old own)

    size = own.size
    own.sort_by(entry => (entry.region.rights, entry.region.territories, entry.region.period))
    own = join_adjacent_claims(own)
    own.sort_by(entry => (entry.share, entry.region.period, entry.region.rights))
    own = join_adjacent_claims(own)
    own.sort_by(entry => (entry.share, entry.region.period, entry.region.territories))
    own = join_adjacent_claims(own)
    if own.size == size { break }
  }

  while own.pop() is some(entry) {
    invariant says_the_same(joined + own, old joined + old own)

    joined.push(entry)
  }
}

fn join_adjacent_claims(take entries: List<Claim>) -> List<Claim> {
  claim says_the_same(result, old entries)

  var joined = List<Claim>()
  for done, entry in take entries {
    invariant says_the_same(joined, (old entries)[..done])

    if joined.last() is some(last) and as_one(last, entry) is some(both) {
      joined[joined.size - 1] = both
    } else {
      joined.push(entry)
    }
  }

  joined
}

spec fn share_at(entry: Claim, spot: Spot) -> Int {
  if lies_in(spot, entry.region) { entry.share.units } else { 0 }
}

// Returns a claim that says what the two do together, if there is one.
fn as_one(one: Claim, other: Claim) -> Claim? {
  claim if result is some(both) {
    both.publisher == one.publisher == other.publisher and every spot: Spot {
      share_at(both, spot) == share_at(one, spot) + share_at(other, spot)
    }
  }

  if one.publisher != other.publisher { return none }
  if one.region == other.region { return Claim { ..one, share: one.share + other.share } }
  if one.share != other.share { return none }
  Claim { ..one, region: try one.region.joined_with(other.region) }
}
