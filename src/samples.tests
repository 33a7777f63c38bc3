// Helpers for writing tests.
import time { DayNumber }
import ./claims { Claim, Share }
import ./regions { Period, Region, Spot, first_day, last_day }
import ./rights { Right, Rights }
import ./territories { Country, Territories }

pub fn region(
  territories: Str = "WORLD",
  rights: Str = "all",
  first: DayNumber = first_day,
  last: DayNumber = last_day,
) -> Region {
  Region {
    period: Period { first, last },
    rights: Rights.read(rights) else panic("those are rights"),
    territories: Territories.read(territories) else panic("those are territories"),
  }
}

pub fn spot(country: Str = "US", right: Right = :performance, day: DayNumber = 0) -> Spot {
  Spot { right, country: Country.read(country) else panic("that's a country"), day }
}

pub fn owns(publisher: Str, share: Share, covered: Region = region()) -> Claim {
  Claim { publisher, share, region: covered }
}
