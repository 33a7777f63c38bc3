// The other names that publishers go by.
import ./claims { Name }

// Each publisher is kept as a spelling of itself, so that both kinds of clash are a name with two
// publishers.
pub type Spellings { publishers: Map<Name, Name> = Map() }

pub fn Spellings.new() -> Spellings { Spellings {} }

pub data Clash { message: Text }

pub fn Spellings.add(edit self, spelling: Name, publisher: Name) {
  if @publishers.get(publisher) is some(other) and other != publisher {
    fail chained(publisher, other)
  }

  if @publishers.get(spelling) is some(other) and other != publisher {
    if other == spelling { fail chained(spelling, publisher) }
    fail Clash { message: "{spelling} is a spelling of both {other} and {publisher}" }
  }

  @publishers[spelling] = publisher
  @publishers[publisher] = publisher
}

fn chained(name: Str, publisher: Str) -> Clash {
  Clash { message: "{name} is both a publisher and a spelling of {publisher}" }
}

pub fn Spellings.publisher_of(self, take name: Name) -> Name {
  if @publishers.get(name) is some(publisher) { publisher } else { name }
}
