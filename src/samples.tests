// Helpers for writing tests.
import time { DayNumber }
import ./claims { Claim, Share }
import ./regions { Period, Region, Spot, first_day, last_day }
import ./rights { Right, Rights }
import ./territories { Country, Territories }

pub fn region(
  territories: Str = "WORLD",
  rights: Str = "all",
  first: DayNumber = first_day,
  last: DayNumber = last_day,
) -> Region {
  Region {
    period: Period { first, last },
    rights: Rights.read(rights) else panic("those are rights"),
    territories: Territories.read(territories) else panic("those are territories"),
  }
}

pub fn spot(country: Str = "US", right: Right = :performance, day: DayNumber = 0) -> Spot {
  Spot { right, country: Country.read(country) else panic("that's a country"), day }
}

pub fn owns(publisher: Str, share: Share, covered: Region = region()) -> Claim {
  Claim { publisher, share, region: covered }
}

// Generated inputs come from a world that's small enough for them to overlap often.

pub type SmallDay = Int where 0 <= it <= 5

pub table SmallTerritories | text: Str {
  world                    | "WORLD"
  us                       | "US"
  us_ca                    | "US CA"
  ca_gb                    | "CA GB"
  not_us                   | "WORLD except US"
  not_us_ca                | "WORLD except US CA"
}

pub table SmallRights | text: Str {
  every_kind          | "all"
  performance         | "performance"
  mechanical          | "mechanical"
  both                | "performance mechanical"
}

pub data SmallRegion {
  territories: SmallTerritories,
  rights: SmallRights,
  one_end: SmallDay?,
  other_end: SmallDay?,
}

pub fn SmallRegion.region(self) -> Region {
  (one, other) = (@one_end else first_day, @other_end else last_day)
  region(@territories.text, @rights.text, min(one, other), max(one, other))
}

// JP and sync stand for all the countries and rights that no small region names.
pub fn small_spots() -> List<Spot> {
  var spots = List<Spot>()
  for right in [Right.performance, Right.mechanical, Right.sync] {
    for country in ["US", "CA", "GB", "JP"] {
      for day in -1..=6 { spots.push(spot(country, right, day)) }
    }
  }

  spots
}
