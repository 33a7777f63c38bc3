// Finds the names in the sales and the paid file that may be misspelled.
import ./claims { Register }
import ./ledger_rules { cents_to }
import ./money { Amount, cents_for }
import ./rows { SongAmount }
import ./sales { Sale }

// The sales' warnings come first, in the order listed, and then the paid file's, by publisher.
pub fn all_warnings(
  first: Register,
  second: Register,
  listed: [Sale],
  paid: [SongAmount],
) -> List<Text> {
  if listed.is_empty() and paid.is_empty() { return [] }
  known = known_publishers(first, second, listed)
  sale_warnings(first, second, listed, known) + paid_warnings(paid, known)
}

// The publishers that are in either register, or are a sale's buyer.
fn known_publishers(first: Register, second: Register, listed: [Sale]) -> Set<Text> {
  var publishers = Set.of(listed.map(sale => Text(sale.buyer)))
  for _, entries in first {
    for entry in entries { publishers.add(entry.publisher) }
  }

  for _, entries in second {
    for entry in entries { publishers.add(entry.publisher) }
  }

  publishers
}

// A sale with a misspelled seller or song moves nothing, and so would leave the seller being paid.
// It's only a warning, since the same list of sales may serve registers of other songs.
fn sale_warnings(
  first: Register,
  second: Register,
  listed: [Sale],
  known: Set<Text>,
) -> List<Text> {
  // Each is given once, for the first sale that has it.
  var warnings = Set<Text>()
  for sale in listed {
    if not known.has(sale.seller) {
      warnings.add("neither register has the seller {sale.seller}")
    }

    if sale.song is some(title) and not first.has(title) and not second.has(title) {
      warnings.add("neither register has the sold song {title}")
    }
  }

  warnings.keys()
}

// What was paid under a changed name is due again under the right one. It's only a warning, since
// a publisher may really have been taken out of the registers.
fn paid_warnings(paid: [SongAmount], known: Set<Text>) -> List<Text> {
  paid_to_others(paid, known).map(((name, total)) => {
    "neither register has the publisher {name}, which has been paid {total}"
  })
}

// Returns what the publishers that aren't `known` have been paid, in order of publisher.
fn paid_to_others(paid: [SongAmount], known: Set<Text>) -> List<(Text, Amount)> {
  claim every publisher: Text {
    result.count(((name, _)) => name == publisher)
      == Int(not known.has(publisher) and cents_to(paid, publisher) > 0)
  }

  claim every other in result { other.1.units == cents_to(paid, other.0) }

  var others = List<(Text, Amount)>()
  for publisher, total in totals_of(paid) {
    if total > 0 and not known.has(publisher) { others.push((publisher, total)) }
  }

  others.sort_by(((publisher, _)) => publisher[..])
  others
}

fn totals_of(paid: [SongAmount]) -> Map<Text, Amount> {
  claim every publisher: Text { cents_for(result, publisher) == cents_to(paid, publisher) }

  var totals = Map<Text, Amount>()
  for (_, row) in paid { totals.get_or_insert(row.publisher, 0) += row.amount }
  totals
}
