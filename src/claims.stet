// What the registers record about a song.
import ./regions { Region, Spot, lies_in }

pub type Percent = Decimal(4)

// A share may be over 100%. That's a reason to hold earnings, and not to refuse the register.
pub type Share = Percent where it >= 0

pub const whole: Share = 100

pub fn share_text(share: Percent) -> Text { share.text().without_trailing_zeros() }

// A song's or a publisher's.
pub type Name = Text where not it.is_empty()

// One entry in a register. Variables call it `entry`, since `claim` is a keyword.
pub data Claim { publisher: Name, share: Share, region: Region }

// Each song's claims.
pub type Register = Map<Name, List<Claim>>

// One song's claims in each register.
pub data Song { first: List<Claim> = [], second: List<Claim> = [] }

// The spec functions below are the terms of the rules. They count shares in a Percent's units.

pub spec fn recorded_share(claims: [Claim], publisher: Str, spot: Spot) -> Int {
  claims.sum(entry => {
    if entry.publisher == publisher and lies_in(spot, entry.region) { entry.share.units } else { 0 }
  })
}

pub spec fn recorded_total(claims: [Claim], spot: Spot) -> Int {
  claims.sum(entry => if lies_in(spot, entry.region) { entry.share.units } else { 0 })
}

pub spec fn smaller_share(song: Song, publisher: Str, spot: Spot) -> Int {
  min(recorded_share(song.first, publisher, spot), recorded_share(song.second, publisher, spot))
}

pub spec fn is_overclaimed(song: Song, spot: Spot) -> Bool {
  recorded_total(song.first, spot) > 1_000_000 or recorded_total(song.second, spot) > 1_000_000
}

pub spec fn releasable_share(song: Song, publisher: Str, spot: Spot) -> Int {
  if is_overclaimed(song, spot) { 0 } else { smaller_share(song, publisher, spot) }
}

pub spec fn unclaimed_share(song: Song, spot: Spot) -> Int {
  if is_overclaimed(song, spot) { return 0 }
  1_000_000 - max(recorded_total(song.first, spot), recorded_total(song.second, spot))
}

pub spec fn is_disputed(song: Song, spot: Spot) -> Bool {
  is_overclaimed(song, spot) or any publisher: Text {
    recorded_share(song.first, publisher, spot) != recorded_share(song.second, publisher, spot)
  }
}

pub spec fn has_same_shares(claims: [Claim], one: Spot, other: Spot) -> Bool {
  recorded_total(claims, one) == recorded_total(claims, other) and every publisher: Text {
    recorded_share(claims, publisher, one) == recorded_share(claims, publisher, other)
  }
}

pub proof fn covered_alike(claims: [Claim], one: Spot, other: Spot) {
  require every entry in claims { lies_in(one, entry.region) == lies_in(other, entry.region) }
  claim has_same_shares(claims, one, other)
}
