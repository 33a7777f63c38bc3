// Cuts overlapping regions into pieces that can be compared, and joins pieces up again.
import ./regions { Period, Region, Spot, lies_in }
import ./rights { Right, Rights }
import ./territories { Country, Territories }

// A region that lies wholly inside or wholly outside each of those that were cut, so that what's
// true of `sample` is true of all of it. The sample is on its first day.
pub type Piece { pub readonly region: Region, pub readonly sample: Spot }
  claim lies_in(@sample, @region) and @sample.day == @region.period.first

// The pieces for some rights and countries, in order of date and with no days missing between them.
pub type Timeline { pub readonly pieces: List<Piece> }
  claim every at in 1..@pieces.size { is_next(@pieces[at - 1].region, @pieces[at].region) }

pub spec fn is_next(earlier: Region, later: Region) -> Bool {
  later.period.first == earlier.period.last + 1
    and later.rights == earlier.rights
    and later.territories == earlier.territories
}

pub spec fn count_at(pieces: [Piece], spot: Spot) -> Int {
  pieces.count(piece => lies_in(spot, piece.region))
}

pub spec fn total_count_at(timelines: [Timeline], spot: Spot) -> Int {
  timelines.sum(timeline => count_at(timeline.pieces, spot))
}

// True if the same regions cover every spot in the piece.
pub spec fn is_uniform(piece: Piece, regions: [Region]) -> Bool {
  every spot: Spot {
    if lies_in(spot, piece.region) {
      every region in regions { lies_in(spot, region) == lies_in(piece.sample, region) }
    }
  }
}

pub spec fn are_uniform(timelines: [Timeline], regions: [Region]) -> Bool {
  every timeline in timelines {
    every piece in timeline.pieces { is_uniform(piece, regions) }
  }
}

pub spec fn is_covered(spot: Spot, regions: [Region]) -> Bool {
  any region in regions { lies_in(spot, region) }
}

// True if the regions cover no earlier day of the timeline's rights and countries.
pub spec fn starts_first(timeline: Timeline, regions: [Region]) -> Bool {
  timeline.pieces.size == 0 or every spot: Spot {
    start = timeline.pieces[0].region
    if start.rights.has(spot.right)
        and start.territories.has(spot.country)
        and is_covered(spot, regions) {
      start.period.first <= spot.day
    }
  }
}

pub fn cut(regions: [Region]) -> List<Timeline> {
  // No two pieces overlap, and every spot that the regions cover is in one.
  claim every spot: Spot {
    Int(is_covered(spot, regions)) <= total_count_at(result, spot) <= 1
  }

  claim are_uniform(result, regions)
  claim every timeline in result { starts_first(timeline, regions) }

  var timelines = List<Timeline>()
  groups = group_rights(regions)
  for at, group in groups {
    invariant every spot: Spot {
      total_count_at(timelines, spot) <= group_count(groups[..at], spot.right)
    }

    invariant every spot: Spot {
      if is_covered(spot, regions) {
        total_count_at(timelines, spot) == group_count(groups[..at], spot.right)
      }
    }

    timelines.append(cut_group(regions, group))
  }

  timelines
}

spec fn group_count(groups: [List<Right>], right: Right) -> Int {
  groups.count(group => group.has(right))
}

// Cuts the part of the regions that has these rights.
fn cut_group(regions: [Region], group: [Right]) -> List<Timeline> {
  proved require are_rights_alike(group, regions)
  claim every spot: Spot {
    if group.has(spot.right) {
      Int(is_covered(spot, regions)) <= total_count_at(result, spot) <= 1
    } else {
      total_count_at(result, spot) == 0
    }
  }

  claim are_uniform(result, regions)
  claim every timeline in result { starts_first(timeline, regions) }

  (right, rights) = (group[0], Rights.of(group))
  with_right = regions.filter(region => region.rights.has(right))
  zones = cut_territories(with_right)
  var timelines = List<Timeline>()
  for at, territories in zones {
    invariant every spot: Spot {
      if group.has(spot.right) {
        total_count_at(timelines, spot) <= zone_count(zones[..at], spot.country)
          and (not is_covered(spot, regions)
            or total_count_at(timelines, spot) == zone_count(zones[..at], spot.country))
      } else {
        total_count_at(timelines, spot) == 0
      }
    }

    country = territories.first() else panic("a zone has a country")
    periods = cut_periods(with_right.filter(region => region.territories.has(country)))
    pieces = periods.map(period => Piece {
      region: Region { period, rights, territories },
      sample: Spot { right, country, day: period.first },
    })

    prove every spot: Spot {
      count_at(pieces, spot)
        == if rights.has(spot.right) and territories.has(spot.country) {
          period_count(periods, spot.day)
        } else {
          0
        }
    }

    prove starts_first(Timeline { pieces }, regions)
    timelines.push(Timeline { pieces })
  }

  timelines
}

spec fn are_rights_alike(group: [Right], regions: [Region]) -> Bool {
  group.size > 0 and every right in group {
    every region in regions { region.rights.has(right) == region.rights.has(group[0]) }
  }
}

// Groups the rights that no region tells apart.
fn group_rights(regions: [Region]) -> List<List<Right>> {
  claim every right: Right { group_count(result, right) == 1 }
  claim every group in result { are_rights_alike(group, regions) }

  var groups = List<List<Right>>()
  for done, right in Right.all {
    invariant every other: Right { group_count(groups, other) == Int(Int(other) < done) }

    alike = groups.find_where(group => {
      regions.all(region => region.rights.has(group[0]) == region.rights.has(right))
    })

    if alike is some(at) { groups[at].push(right) } else { groups.push([right]) }
  }

  groups
}

spec fn zone_count(zones: [Territories], country: Country) -> Int {
  zones.count(zone => zone.has(country))
}

// True if the region has all of the zone's countries, or none of them.
spec fn is_undivided(zone: Territories, region: Region) -> Bool {
  every one: Country {
    every other: Country {
      if zone.has(one) and zone.has(other) {
        region.territories.has(one) == region.territories.has(other)
      }
    }
  }
}

// Divides the regions' countries into zones, whose countries no region tells apart.
fn cut_territories(regions: [Region]) -> List<Territories> {
  claim every country: Country {
    zone_count(result, country) == Int(regions.any(region => region.territories.has(country)))
  }

  claim every zone in result {
    every region in regions { is_undivided(zone, region) }
  }

  var zones = List<Territories>()
  for at, region in regions { divide_zones(edit zones, region, proof_only(regions[..at])) }

  zones
}

// Splits each zone that the region divides, and adds one for the countries that were in none.
fn divide_zones(edit zones: List<Territories>, region: Region, earlier: ProofOnly<List<Region>>) {
  proved require every zone in zones {
    every done in earlier { is_undivided(zone, done) }
  }

  proved require every country: Country {
    every done in earlier {
      if done.territories.has(country) { zone_count(zones, country) > 0 }
    }
  }

  claim every country: Country {
    zone_count(zones, country)
      == max(zone_count(old zones, country), Int(region.territories.has(country)))
  }

  claim every zone in zones { is_undivided(zone, region) }
  claim every zone in zones {
    every done in earlier { is_undivided(zone, done) }
  }

  spec before = zones
  var unseen = region.territories
  size = zones.size
  for at in 0..size {
    invariant zones.size >= size and every i in at..size { zones[i] == before[i] }
    invariant every country: Country { zone_count(zones, country) == zone_count(before, country) }
    invariant every country: Country {
      unseen.has(country)
        == (region.territories.has(country) and zone_count(before[..at], country) == 0)
    }

    invariant every i, zone in zones { at <= i < size or is_undivided(zone, region) }

    inside = zones[at].intersection(region.territories)
    unseen = unseen.without(inside)
    if not inside.is_empty() and inside != zones[at] {
      zones[at] = zones[at].without(inside)
      zones.push(inside)
    }
  }

  if not unseen.is_empty() { zones.push(unseen) }
}

spec fn period_count(periods: [Period], day: Int) -> Int {
  periods.count(period => period.first <= day <= period.last)
}

spec fn is_unbroken(periods: [Period]) -> Bool {
  every at in 1..periods.size { periods[at].first == periods[at - 1].last + 1 }
}

proof fn unbroken_count(periods: [Period], day: Int) {
  require periods.size > 0, is_unbroken(periods)
  claim periods[0].first <= periods[periods.size - 1].last
  claim period_count(periods, day) == Int(periods[0].first <= day <= periods[periods.size - 1].last)

  if periods.size > 1 { unbroken_count(periods[..periods.size - 1], day) }
}

fn cut_periods(regions: [Region]) -> List<Period> {
  claim is_unbroken(result)
  claim result.size == 0 or every region in regions { result[0].first <= region.period.first }
  claim every day: Int { period_count(result, day) <= 1 }
  claim every day: Int {
    every region in regions {
      if region.period.first <= day <= region.period.last { period_count(result, day) == 1 }
    }
  }

  // No region begins or ends partway through a period.
  claim every period in result {
    every region in regions {
      not (period.first < region.period.first <= period.last)
        and not (period.first <= region.period.last < period.last)
    }
  }

  var edges = List<Int>()
  for at, region in regions {
    invariant every done in regions[..at] {
      edges.has(done.period.first) and edges.has(done.period.last + 1)
    }

    edges.push(region.period.first)
    edges.push(region.period.last + 1)
  }

  edges.sort()
  edges.dedup()
  prove every region in regions {
    edges.has(region.period.first) and edges.has(region.period.last + 1)
  }

  prove every j in 0..edges.size {
    every i in 0..j { edges[i] < edges[j] }
  }

  periods =
    List.filled_by(edges.size - 1, at => Period { first: edges[at], last: edges[at + 1] - 1 })
  prove every day: Int {
    period_count(periods, day) == Int(edges[0] <= day < edges[edges.size - 1])
  } by {
    if periods.size > 0 { unbroken_count(periods, day) }
  }

  periods
}

// Something that's true throughout a region.
pub data Labeled<T> { label: T, region: Region }

// How many of the parts give this label to this spot.
pub spec fn label_count<T: Key + Copy>(parts: [Labeled<T>], label: T, spot: Spot) -> Int {
  parts.count(part => identical(part.label, label) and lies_in(spot, part.region))
}

pub spec fn has_no_repeats<T: Key + Copy>(parts: [Labeled<T>]) -> Bool {
  every spot: Spot {
    every label: T { label_count(parts, label, spot) <= 1 }
  }
}

pub spec fn has_same_labels<T: Key + Copy>(one: [Labeled<T>], other: [Labeled<T>]) -> Bool {
  every spot: Spot {
    every label: T {
      label_count(one, label, spot) == label_count(other, label, spot)
    }
  }
}

// Adds up something about each label that a spot has.
pub spec fn sum_at<T: Key + Copy>(parts: [Labeled<T>], spot: Spot, weight: fn(T) -> Int) -> Int {
  parts.sum(part => if lies_in(spot, part.region) { weight(part.label) } else { 0 })
}

spec fn labels_at<T: Key + Copy>(parts: [Labeled<T>], spot: Spot) -> [T] {
  parts.filter(part => lies_in(spot, part.region)).map(part => part.label)
}

proof fn labels_sum<T: Key + Copy>(parts: [Labeled<T>], spot: Spot, weight: fn(T) -> Int) {
  claim labels_at(parts, spot).sum(weight) == sum_at(parts, spot, weight)

  if parts.size > 0 { labels_sum(parts[..parts.size - 1], spot, weight) }
}

pub proof fn same_labels_same_sum<T: Key + Copy>(
  one: [Labeled<T>],
  other: [Labeled<T>],
  spot: Spot,
  weight: fn(T) -> Int,
) {
  require has_same_labels(one, other)
  claim sum_at(one, spot, weight) == sum_at(other, spot, weight)

  prove every label: T {
    labels_at(one, spot).count_of(label) == label_count(one, label, spot)
  }

  prove every label: T {
    labels_at(other, spot).count_of(label) == label_count(other, label, spot)
  }

  labels_sum(one, spot, weight)
  labels_sum(other, spot, weight)
  prove is_permutation(labels_at(one, spot), labels_at(other, spot))

  permutation_sum(labels_at(one, spot), labels_at(other, spot), weight)
}

// Joins the pieces that have equal labels: first along their dates, then across countries, and then
// across rights. It joins the most if they come from one `cut`, with each timeline's in order.
pub fn join<T: Key + Copy>(take pieces: List<Labeled<T>>) -> List<Labeled<T>> {
  // Each spot keeps its labels and gains none, though two copies of one label could become one.
  claim if has_no_repeats(old pieces) { has_same_labels(result, old pieces) }

  join_rights(join_territories(join_periods(pieces)))
}

fn join_periods<T: Key + Copy>(take pieces: List<Labeled<T>>) -> List<Labeled<T>> {
  claim has_same_labels(result, old pieces)

  var runs = List<Labeled<T>>(), latest_run = Map<(T, Rights, Territories), Size>()
  for done, piece in take pieces {
    invariant has_same_labels(runs, (old pieces)[..done])
    invariant every known, at in latest_run {
      at < runs.size
        and known == (runs[at].label, runs[at].region.rights, runs[at].region.territories)
    }

    key = (piece.label, piece.region.rights, piece.region.territories)
    period = piece.region.period
    if latest_run.get(key) is some(at) and runs[at].region.period.last + 1 == period.first {
      runs[at].region.period.last = period.last
    } else {
      latest_run[key] = runs.size
      runs.push(piece)
    }
  }

  runs
}

fn join_territories<T: Key + Copy>(take parts: List<Labeled<T>>) -> List<Labeled<T>> {
  claim if has_no_repeats(old parts) { has_same_labels(result, old parts) }

  var joined = List<Labeled<T>>(), positions = Map<(T, Period, Rights), Size>()
  for done, part in take parts {
    invariant if has_no_repeats(old parts) { has_same_labels(joined, (old parts)[..done]) }
    invariant every known, at in positions {
      at < joined.size
        and known == (joined[at].label, joined[at].region.period, joined[at].region.rights)
    }

    prove if has_no_repeats(old parts) { has_no_repeats((old parts)[..done + 1]) }
    key = (part.label, part.region.period, part.region.rights)
    if positions.get(key) is some(at) {
      joined[at].region.territories = joined[at].region.territories.union(part.region.territories)
    } else {
      positions[key] = joined.size
      joined.push(part)
    }
  }

  joined
}

fn join_rights<T: Key + Copy>(take parts: List<Labeled<T>>) -> List<Labeled<T>> {
  claim if has_no_repeats(old parts) { has_same_labels(result, old parts) }

  var joined = List<Labeled<T>>(), positions = Map<(T, Period, Territories), Size>()
  for done, part in take parts {
    invariant if has_no_repeats(old parts) { has_same_labels(joined, (old parts)[..done]) }
    invariant every known, at in positions {
      at < joined.size
        and known == (joined[at].label, joined[at].region.period, joined[at].region.territories)
    }

    prove if has_no_repeats(old parts) { has_no_repeats((old parts)[..done + 1]) }
    key = (part.label, part.region.period, part.region.territories)
    if positions.get(key) is some(at) {
      joined[at].region.rights = joined[at].region.rights.union(part.region.rights)
    } else {
      positions[key] = joined.size
      joined.push(part)
    }
  }

  joined
}
