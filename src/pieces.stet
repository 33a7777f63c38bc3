// Cuts overlapping regions into pieces that can be compared, and joins pieces up again.
import ./regions { Period, Region, Spot }
import ./rights { Right, Rights }
import ./territories { Territories }

// A region that lies wholly inside or wholly outside each of those that were cut, so that what's
// true of `sample` is true of all of it.
pub data Piece { region: Region, sample: Spot }

// The pieces for some rights and countries, in order of date and with no days missing between them.
pub data Timeline { pieces: List<Piece> }

// Every spot that the regions cover is in exactly one piece.
pub fn cut(regions: [Region]) -> List<Timeline> {
  var timelines = List<Timeline>()
  for group in group_rights(regions) {
    (right, rights) = (group[0], Rights.of(group))
    with_right = regions.filter(region => region.rights.has(right))
    for territories in cut_territories(with_right) {
      country = territories.first() else panic("a zone has a country")
      periods = cut_periods(with_right.filter(region => region.territories.has(country)))
      pieces = periods.map(period => Piece {
        region: Region { period, rights, territories },
        sample: Spot { right, country, day: period.first },
      })

      timelines.push(Timeline { pieces })
    }
  }

  timelines
}

// Groups the rights that no region tells apart.
fn group_rights(regions: [Region]) -> List<List<Right>> {
  var groups = List<List<Right>>()
  for right in Right.all {
    alike = groups.find_where(group => {
      regions.all(region => region.rights.has(group[0]) == region.rights.has(right))
    })

    if alike is some(at) { groups[at].push(right) } else { groups.push([right]) }
  }

  groups
}

// Divides the regions' countries into zones, whose countries no region tells apart.
fn cut_territories(regions: [Region]) -> List<Territories> {
  var zones = List<Territories>()
  for region in regions {
    var unseen = region.territories
    zone_count = zones.size
    for at in 0..zone_count {
      inside = zones[at].intersection(region.territories)
      unseen = unseen.without(inside)
      if not inside.is_empty() and inside != zones[at] {
        zones[at] = zones[at].without(inside)
        zones.push(inside)
      }
    }

    if not unseen.is_empty() { zones.push(unseen) }
  }

  zones
}

fn cut_periods(regions: [Region]) -> List<Period> {
  var edges = List<Int>()
  for region in regions {
    edges.push(region.period.first)
    edges.push(region.period.last + 1)
  }

  edges.sort()
  edges.dedup()
  List.filled_by(edges.size - 1, at => Period { first: edges[at], last: edges[at + 1] - 1 })
}

// Something that's true throughout a region.
pub data Labeled<T> { label: T, region: Region }

// Joins the pieces that have equal labels: first along their dates, then across countries, and then
// across rights. The pieces have to come from one `cut`, with each timeline's in order.
pub fn join<T: Key + Copy>(take pieces: List<Labeled<T>>) -> List<Labeled<T>> {
  var by_country = Map<(T, Period, Rights), Territories>()
  for run in take join_periods(pieces) {
    Labeled { label, region } = take run
    edit joined =
      by_country.get_or_insert((label, region.period, region.rights), region.territories)
    joined = joined.union(region.territories)
  }

  var by_right = Map<(T, Period, Territories), Rights>()
  for (label, period, rights), territories in by_country {
    edit joined = by_right.get_or_insert((label, period, territories), rights)
    joined = joined.union(rights)
  }

  by_right.map(((label, period, territories), rights) => {
    Labeled { label, region: Region { period, rights, territories } }
  })
}

fn join_periods<T: Key + Copy>(take pieces: List<Labeled<T>>) -> List<Labeled<T>> {
  var runs = List<Labeled<T>>(), latest_run = Map<(T, Rights, Territories), Size>()
  for piece in take pieces {
    key = (piece.label, piece.region.rights, piece.region.territories)
    period = piece.region.period
    if latest_run.get(key) is some(at) and runs[at].region.period.last + 1 == period.first {
      runs[at].region.period.last = period.last
    } else {
      latest_run[key] = runs.size
      runs.push(piece)
    }
  }

  runs
}
