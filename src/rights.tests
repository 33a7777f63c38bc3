fn rewritten(text: Str) -> Text? { Rights.read(text)?.text() }

expect rewritten("Sync, performance sync") == "performance sync"
expect rewritten("ALL") == "all"
expect rewritten("print sync mechanical performance") == "all"
expect rewritten("") is none
expect rewritten("mechanicals") is none
expect rewritten("all sync") is none

test "sets agree with plain lists" (left: List<Right>, right: List<Right>, kind: Right) {
  expect Rights.of(left).has(kind) == left.has(kind)
  expect Rights.of(left).union(Rights.of(right)) == Rights.of(left + right)
  expect Rights.of(left).overlaps(Rights.of(right)) == left.any(member => right.has(member))
}

test "every set of rights reads back as it's written" {
  chosen = each(1..16)
  set = Rights.of(Right.all.filter(right => ((chosen >> Int(right)) & 1) == 1))
  expect Rights.read(set.text()) == set
}
