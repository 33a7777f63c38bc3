// Why two registers that differ about anyone leave something contested.
part of comparison

type ShareEntry = MapEntry<Text, Share>

spec fn listed_share(entries: [ShareEntry], publisher: Str) -> Int {
  entries.sum(entry => if entry.key == publisher { entry.value.units } else { 0 })
}

spec fn listed_total(entries: [ShareEntry]) -> Int { entries.sum(entry => entry.value.units) }

// If nobody has more in `part` than in `all`, the totals are equal just if everyone's shares are.
proof fn part_of_whole(part: Map<Text, Share>, all: Map<Text, Share>) {
  require every publisher: Text { (part.get(publisher) else 0) <= (all.get(publisher) else 0) }
  claim part.values().sum(share => share.units) <= all.values().sum(share => share.units)
  claim (part.values().sum(share => share.units) == all.values().sum(share => share.units))
    == every publisher: Text { (part.get(publisher) else 0) == (all.get(publisher) else 0) }

  prove every publisher: Text {
    listed_share(part.entry_list(), publisher) == (part.get(publisher) else 0).units
      and listed_share(all.entry_list(), publisher) == (all.get(publisher) else 0).units
  } by {
    listed_once(all, publisher)
  }

  part_of_list(part.entry_list(), all.entry_list())
}

proof fn listed_once(shares: Map<Text, Share>, publisher: Str) {
  claim listed_share(shares.entry_list(), publisher) == (shares.get(publisher) else 0).units
}

proof fn part_of_list(part: [ShareEntry], all: [ShareEntry]) {
  require every publisher: Text {
    listed_share(part, publisher) <= listed_share(all, publisher)
  }

  decreases part.size + all.size
  claim listed_total(part) <= listed_total(all)
  claim (listed_total(part) == listed_total(all)) == every publisher: Text {
    listed_share(part, publisher) == listed_share(all, publisher)
  }

  if part.size + all.size > 0 {
    name = if part.size > 0 { part[0].key } else { all[0].key }
    without_one(part, name)
    without_one(all, name)
    part_of_list(others(part, name), others(all, name))
  }
}

spec fn others(entries: [ShareEntry], name: Str) -> [ShareEntry] {
  entries.filter(entry => entry.key != name)
}

proof fn without_one(entries: [ShareEntry], name: Str) {
  claim listed_total(entries) == listed_total(others(entries, name)) + listed_share(entries, name)
  claim every publisher: Text {
    listed_share(others(entries, name), publisher)
      == if publisher == name { 0 } else { listed_share(entries, publisher) }
  }

  claim if entries.size > 0 and entries[0].key == name { others(entries, name).size < entries.size }
}
