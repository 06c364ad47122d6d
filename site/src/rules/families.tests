import ./helpers { crash, judged, library_crashes, names }

fn matches(family: Str) -> List<Text> {
  members_of(family, functions_in(library_crashes()), judged()).map(it => it.function)
}

test "a likely family ends at the first dot or double colon" {
  expect names("sys.list.at std::vector.at Feed.a::b a:b.c system .cold x:::y é.ü")
      .map(likely_family)
    == names("sys. std:: Feed. a:b. system . x:: é.")
  expect likely_family("") == ""
}

test "a family's text is taken exactly, and matches functions at any depth" {
  expect matches("sys.") == names("sys.abort sys.free sys.list.at sys.pool")
  expect matches("sys").size == 5
  expect matches(each("SYS.", "sys*", "free", " sys.", "sys. ")).is_empty()
}

test "functions are listed once, in code point order" {
  expect functions_in([crash("ann", "1.0", "b \u{1f600} B \u{ff5e} a10 b a9 é")])
    == names("B a10 a9 b é \u{ff5e} \u{1f600}")
}

test "an own verdict or a longer family makes an exception, even if it agrees" {
  verdicts = judged(bystanders: "s* sys.* sys.list.* sys.abort")
  expect members_of("sys.", functions_in(library_crashes()), verdicts).map(it => it.exception)
    == [some(Subject.function("sys.abort")), none, some(Subject.family("sys.list.")), none]
}

test "a family decides the functions that nothing nearer does" {
  verdicts = judged(culprits: "sys.abort", bystanders: "sys.* net.* Z*", with_callers: "sys.list.*")
  expect count_decided(functions_in(library_crashes()), verdicts)
    == [("Z", 0), ("net.", 0), ("sys.", 2), ("sys.list.", 1)]
}
