import ./samples { SmallRegion, region, small_spots }

fn pieces_of(regions: [Region]) -> List<Piece> {
  cut(regions).flat_map(timeline => timeline.pieces)
}

// Labels each piece with the number of regions that cover it, and joins them.
fn depths(regions: [Region]) -> List<Labeled<Int>> {
  labeled = pieces_of(regions).map(piece => {
    Labeled { label: Int(regions.count(each => each.covers(piece.sample))), region: piece.region }
  })

  join(labeled.filter(piece => piece.label > 0))
}

test "each covered spot is in one piece, whose sample is covered alike" (drawn: List<SmallRegion>) {
  regions = drawn.map(small => small.region())
  pieces = pieces_of(regions)
  for spot in small_spots() {
    around = pieces.filter(piece => piece.region.covers(spot))
    expect around.size <= 1
    if regions.any(each => each.covers(spot)) { expect around.size == 1 }
    for piece in around {
      expect regions.all(each => each.covers(spot) == each.covers(piece.sample))
    }
  }
}

test "joining keeps the label of every spot" (drawn: List<SmallRegion>) {
  regions = drawn.map(small => small.region())
  joined = depths(regions)
  for spot in small_spots() {
    depth = regions.count(each => each.covers(spot))
    labels = joined.filter(part => part.region.covers(spot)).map(part => part.label)
    if depth == 0 { expect labels.is_empty() } else { expect labels == [depth] }
  }
}

test "a region that was recorded in parts is joined into one" {
  parts = [
    region("US", last: 9),
    region("US", first: 10),
    region("WORLD except US", "sync"),
    region("WORLD except US", "performance mechanical print"),
  ]

  expect depths(parts) == [Labeled { label: 1, region: region() }]
}

expect depths([region(last: 9), region(first: 11)]).size == 2
