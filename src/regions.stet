// Where and when a claim applies.
import time { Date, DayNumber }
import ./rights { Right, Rights }
import ./territories { Country, Territories }

// These two stand for "since always" and "with no end".
pub const first_day: DayNumber = day_of(0, 1, 1)
pub const last_day: DayNumber = day_of(9999, 12, 31)

fn day_of(year: Int, month: Int, day: Int) -> DayNumber {
  (Date.of(year, month, day) else panic("that's a date")).day_number()
}

// A run of days, including both ends.
pub data Period { first: DayNumber = first_day, last: DayNumber = last_day } where first <= last

pub Period is Ordered

// One kind of right, in one country, on one day. Each line of earnings falls on one spot.
pub data Spot { right: Right, country: Country, day: DayNumber }

// All the spots that combine one of these days, rights and countries.
pub data Region { period: Period, rights: Rights, territories: Territories }

pub Region is Ordered

// What the rules mean by a spot in a region. The claims use this, and the code uses `covers`.
pub spec fn lies_in(spot: Spot, region: Region) -> Bool {
  not (spot.day < region.period.first or spot.day > region.period.last)
    and region.rights.has(spot.right)
    and region.territories.has(spot.country)
}

pub fn Region.covers(self, spot: Spot) -> Bool {
  claim result == lies_in(spot, self)

  @period.first <= spot.day <= @period.last
    and @rights.has(spot.right)
    and @territories.has(spot.country)
}

pub fn Region.overlaps(self, other: Region) -> Bool {
  claim every spot: Spot {
    if lies_in(spot, self) and lies_in(spot, other) { result }
  }

  @period.first <= other.period.last
    and other.period.first <= @period.last
    and @rights.overlaps(other.rights)
    and @territories.overlaps(other.territories)
}

// Returns the region that the two make up, if they don't overlap and differ in just one way. If
// that's their dates, this has to be the earlier.
pub fn Region.joined_with(self, other: Region) -> Region? {
  claim if result is some(both) {
    every spot: Spot {
      Int(lies_in(spot, both)) == Int(lies_in(spot, self)) + Int(lies_in(spot, other))
    }
  }

  if @overlaps(other) { return none }
  match (@period == other.period, @rights == other.rights, @territories == other.territories) {
    (false, true, true) if @period.last + 1 == other.period.first => Region {
      ..self,
      period: Period { first: @period.first, last: other.period.last },
    }
    (true, false, true) => Region { ..self, rights: @rights.union(other.rights) }
    (true, true, false) => Region { ..self, territories: @territories.union(other.territories) }
    else => none
  }
}
