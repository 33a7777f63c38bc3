// Kinds of rights, and sets of them such as "performance mechanical" or "all".

pub type Right = performance | mechanical | sync | print

pub Right is Shown, FromText {
  misfit = "must be performance, mechanical, sync or print"

  fn text(self) -> Text { @name }
  fn read(text: Str) -> Right? { Right.from_name(text.lower_ascii()) }
}

// One bit for each kind of right.
pub type Rights { bits: u8 }

pub Rights is Ordered

pub const all_rights: Rights = Rights.of(Right.all)

claim every right: Right { all_rights.has(right) }

pub fn Rights.of(members: [Right]) -> Rights {
  claim every right: Right { result.has(right) == members.has(right) }

  var set = Rights { bits: 0 }
  for member in members { set.add(member) }

  set
}

fn Rights.add(edit self, member: Right) {
  claim every right: Right { @has(right) == ((old self).has(right) or right == member) }

  @bits |= u8(1) << Int(member)
}

pub fn Rights.has(self, right: Right) -> Bool { ((@bits >> Int(right)) & 1) == 1 }

pub fn Rights.union(self, other: Rights) -> Rights {
  claim every right: Right { result.has(right) == (@has(right) or other.has(right)) }

  Rights { bits: @bits | other.bits }
}

pub fn Rights.intersection(self, other: Rights) -> Rights {
  claim every right: Right { result.has(right) == (@has(right) and other.has(right)) }

  Rights { bits: @bits & other.bits }
}

pub fn Rights.without(self, other: Rights) -> Rights {
  claim every right: Right { result.has(right) == (@has(right) and not other.has(right)) }

  Rights { bits: @bits & ~other.bits }
}

pub fn Rights.overlaps(self, other: Rights) -> Bool {
  claim every right: Right {
    if @has(right) and other.has(right) { result }
  }

  (@bits & other.bits) != 0
}

pub Rights is Shown, FromText {
  misfit = "must be all, or some of performance, mechanical, sync and print"

  fn text(self) -> Text {
    if self == all_rights { return "all" }
    Right.all.filter(right => @has(right)).map(right => right.text()).join(" ")
  }

  fn read(text: Str) -> Rights? {
    if text.equals_no_case_ascii("all") { return all_rights }
    read_names(text.replace(",", " ").words().list())
  }
}

fn read_names(words: [Str]) -> Rights? {
  // A cell has the rights that it names, and no others.
  claim if result is some(set) {
    every right: Right {
      set.has(right) == any word in words { Right.read(word) == right }
    }
  }

  var members = List<Right>()
  for word in words { members.push(try Right.read(word)) }
  if members.is_empty() { none } else { Rights.of(members) }
}
