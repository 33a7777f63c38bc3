// The other names that publishers go by.
import ./claims { Name }

// A spelling and its publisher.
type Row = (Name, Name)

// Each publisher is kept as a spelling of itself, so that both kinds of clash are a name with two
// publishers.
pub type Spellings {
  publishers: Map<Name, Name> = Map(),
  rows: ProofOnly<List<Row>> = proof_only([]),
}
  claim every row in @rows {
    @publishers.get(row.0) == row.1 and @publishers.get(row.1) == row.1
  }
  claim every name, publisher in @publishers {
    any row in @rows { row.1 == publisher and (row.0 == name or row.1 == name) }
  }

pub fn Spellings.new() -> Spellings {
  claim result.rows.is_empty()

  Spellings {}
}

pub data Clash { message: Text }

pub fn Spellings.add(edit self, spelling: Name, publisher: Name) {
  // A row is refused just if, with an earlier one, it gives a spelling two publishers, or makes
  // one's publisher a spelling of the other's.
  claim fails == any row in old @rows {
    row.1 != publisher and (row.0 == spelling or row.0 == publisher or row.1 == spelling)
  }

  claim if succeeds { @rows == old @rows + [(spelling, publisher)] }

  if @publishers.get(publisher) is some(other) and other != publisher {
    fail chained(publisher, other)
  }

  if @publishers.get(spelling) is some(other) and other != publisher {
    if other == spelling { fail chained(spelling, publisher) }
    fail Clash { message: "{spelling} is a spelling of both {other} and {publisher}" }
  }

  @publishers[spelling] = publisher
  @publishers[publisher] = publisher
  @rows = proof_only(@rows + [(spelling, publisher)])
}

fn chained(name: Str, publisher: Str) -> Clash {
  Clash { message: "{name} is both a publisher and a spelling of {publisher}" }
}

pub fn Spellings.publisher_of(self, take name: Name) -> Name {
  // A listed spelling is its row's publisher, and any other name stays as it is.
  claim every row in @rows {
    if row.0 == old name { result == row.1 }
  }

  claim result == old name or any row in @rows { row.0 == old name }

  if @publishers.get(name) is some(publisher) { publisher } else { name }
}

// Rule 9 needs this, or the next run would take a name in paid.csv for someone else's.
pub proof fn never_renamed_twice(names: Spellings, name: Name) {
  claim names.publisher_of(names.publisher_of(name)) == names.publisher_of(name)
}
