// Kinds of rights, and sets of them such as "performance mechanical" or "all".

pub type Right = performance | mechanical | sync | print

pub Right is Shown, FromText {
  misfit = "must be performance, mechanical, sync or print"

  fn text(self) -> Text { @name }
  fn read(text: Str) -> Right? { Right.from_name(text.lower_ascii()) }
}

// One bit for each kind of right.
pub type Rights { bits: u8 }

pub Rights is Ordered

pub const all_rights: Rights = Rights.of(Right.all)

pub fn Rights.of(members: [Right]) -> Rights {
  var bits: u8 = 0
  for right in members { bits |= u8(1) << Int(right) }
  Rights { bits }
}

pub fn Rights.has(self, right: Right) -> Bool { ((@bits >> Int(right)) & 1) == 1 }
pub fn Rights.union(self, other: Rights) -> Rights { Rights { bits: @bits | other.bits } }
pub fn Rights.overlaps(self, other: Rights) -> Bool { (@bits & other.bits) != 0 }

pub Rights is Shown, FromText {
  misfit = "must be all, or some of performance, mechanical, sync and print"

  fn text(self) -> Text {
    if self == all_rights { return "all" }
    Right.all.filter(right => @has(right)).map(right => right.text()).join(" ")
  }

  fn read(text: Str) -> Rights? {
    if text.equals_no_case_ascii("all") { return all_rights }
    var members = List<Right>()
    for word in text.replace(",", " ").words() { members.push(try Right.read(word)) }
    if members.is_empty() { none } else { Rights.of(members) }
  }
}
