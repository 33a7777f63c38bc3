// Compares the two registers at one spot.
part proofs/comparison

import ./claims { Claim, Share, Song, whole }
import ./regions { Spot }

// One register's shares at one spot.
pub type Owners { pub readonly shares: Map<Text, Share> = Map(), pub readonly total: Share = 0 }
  claim @total.units == @shares.values().sum(share => share.units)

pub fn Owners.share(self, publisher: Str) -> Share { @shares.get(publisher) else 0 }

// A publisher's claims add up where they overlap.
pub fn Owners.at(entries: [Claim], spot: Spot) -> Owners {
  claim result.total.units == claims.recorded_total(entries, spot)
  claim every publisher: Text {
    result.share(publisher).units == claims.recorded_share(entries, publisher, spot)
  }

  var shares = Map<Text, Share>(), total: Share = 0
  for entry in entries {
    if not entry.region.covers(spot) { continue }
    shares.get_or_insert(entry.publisher, 0) += entry.share
    total += entry.share
  }

  Owners { shares, total }
}

pub data Comparison { first: Owners, second: Owners }

// True if these are the song's shares at that spot.
pub spec fn Comparison.is_of(self, song: Song, spot: Spot) -> Bool {
  @first.total.units == claims.recorded_total(song.first, spot)
    and @second.total.units == claims.recorded_total(song.second, spot)
    and every publisher: Text {
      @first.share(publisher).units == claims.recorded_share(song.first, publisher, spot)
        and @second.share(publisher).units == claims.recorded_share(song.second, publisher, spot)
    }
}

pub fn compare(song: Song, spot: Spot) -> Comparison {
  claim result.is_of(song, spot)

  Comparison { first: Owners.at(song.first, spot), second: Owners.at(song.second, spot) }
}

pub fn Comparison.is_overclaimed(self) -> Bool { @first.total > whole or @second.total > whole }

// How the earnings at one spot are divided. `contested` is what a register gives to someone and
// isn't agreed, and `unclaimed` is what even the fuller register leaves without an owner.
pub type Split {
  pub readonly agreed: Map<Text, Share>,
  pub readonly contested: Share,
  pub readonly unclaimed: Share,
}
  claim @agreed.values().sum(share => share.units) + @contested.units + @unclaimed.units
    == whole.units
  claim every _, share in @agreed { share > 0 }

pub fn Comparison.split(self) -> Split {
  claim every publisher: Text {
    (result.agreed.get(publisher) else 0)
      == if @is_overclaimed() { 0 } else { min(@first.share(publisher), @second.share(publisher)) }
  }

  claim if @is_overclaimed() { result.contested == whole and result.unclaimed == 0 }
  claim if not @is_overclaimed() {
    result.unclaimed.units == whole.units - max(@first.total.units, @second.total.units)
  }

  // Something is contested just if a register is over 100%, or the two differ about someone.
  claim (result.contested > 0)
    == (@is_overclaimed()
      or any publisher: Text { @first.share(publisher) != @second.share(publisher) })

  if @is_overclaimed() {
    return Split { agreed: Map(), contested: whole, unclaimed: 0 }
  }

  var agreed = Map<Text, Share>(), agreed_total: Share = 0
  for publisher, first_share in @first.shares {
    smaller = min(first_share, @second.share(publisher))
    if smaller > 0 { agreed[publisher] = smaller }
    agreed_total += smaller
  }

  prove every publisher: Text {
    (agreed.get(publisher) else 0) == min(@first.share(publisher), @second.share(publisher))
  }

  prove agreed_total.units == agreed.values().sum(share => share.units)
  proof part_of_whole(agreed, @first.shares)
  proof part_of_whole(agreed, @second.shares)
  claimed = max(@first.total, @second.total)
  Split { agreed, contested: claimed - agreed_total, unclaimed: whole - claimed }
}
