import random
import ./helpers {
  Crash, Function, Minor, Target, aging_crashes, crash, judged, reports_from, verdicts_from,
  version,
}
import ./verdicts { Verdict, title_of }

// Abort and free reach as many phones. Login has as many reports as free, but all from one phone.
fn tied_crashes() -> List<Report> {
  [
    crash("ann", "4.10", "free feed main"),
    crash("ann", "4.10", "abort free feed main"),
    crash("bo", "4.9", "free feed main"),
    crash("ann", "5.0", "free chat main"),
    crash("cy", "4.9", "login main"),
    crash("cy", "5.0", "login main"),
    crash("cy", "4.10", "login main"),
    crash("di", "4.9", "abort main"),
  ]
}

fn summary(groups: [Group]) -> List<Text> {
  groups.map(
    it => "{title_of(it.signature)} {it.installations}/{it.reports.size} {it.first_seen.name()}"
  )
}

test "with no verdicts, reports are grouped by their top function" {
  expect summary(group(tied_crashes(), judged()))
    == ["abort 2/2 4.9", "free 2/3 4.9", "login 1/3 4.9"]
}

test "bystanders give way to their callers, and no report is left out" {
  expect summary(group(tied_crashes(), judged(bystanders: "abort free main")))
    == ["feed 2/3 4.9", "chat 1/1 5.0", "Only bystanders 1/1 4.9", "login 1/3 4.9"]
}

test "groups that tie are ranked by name, whichever was reported first" {
  tied = [crash("ann", "4.9", "free feed"), crash("bo", "4.9", "chat"), crash("cy", "4.9", "free")]
  reports = each(tied.list(), tied.reversed())
  expect summary(group(reports, judged(with_callers: "free")))
    == ["chat 1/1 4.9", "free 1/1 4.9", "free ← feed 1/1 4.9"]
}

test "the order of the reports makes no difference to the list" (
  drawn: List<Crash>,
  rulings: List<(Function, Verdict)>,
  seed: u8,
) {
  var verdicts = Verdicts {}, shuffled = reports_from(drawn), rng = random.new(seed)
  for (function, verdict) in rulings { verdicts.functions[function.name] = verdict }
  rng.shuffle(edit shuffled)
  expect summary(group(shuffled, verdicts)) == summary(group(reports_from(drawn), verdicts))
}

test "the queue skips groups that are settled, and takes the first of a tie" {
  expect largest_doubtful(group(tied_crashes(), judged())) == 0
  expect largest_doubtful(group(tied_crashes(), judged(culprits: "abort"))) == 1
  expect largest_doubtful(group(tied_crashes(), judged(culprits: "abort free login"))) is none
}

test "no reports make no groups" {
  expect group([], judged()).is_empty() and largest_doubtful([]) is none
}

test "from a chosen release, a group counts only the later reports, but keeps its first release" {
  expect summary(group(aging_crashes(), judged(), version("4.10")))
    == ["login 2/2 4.9", "poll 1/1 5.0", "free 1/2 4.9"]
  expect summary(group(aging_crashes(), judged(bystanders: "free"), version("5.0")))
    == ["poll 1/1 5.0", "chat 1/1 4.10", "login 1/1 4.9"]
  expect group(aging_crashes(), judged(), version("4.9")) == group(aging_crashes(), judged())
  expect group(aging_crashes(), judged(), version("5.1")).is_empty()
}

test "choosing a release is like removing the older crashes, except for the first releases" (
  drawn: List<Crash>,
  rulings: List<(Target, Verdict)>,
  minor: Minor,
) {
  verdicts = verdicts_from(rulings)
  firsts = Map.of(group(reports_from(drawn), verdicts), it => (it.signature, it.first_seen))
  expected = group(reports_from(drawn.filter(it => it.minor >= minor)), verdicts)
    .map(it => (it.signature, it.status, it.installations, it.reports.size, firsts[it.signature]))
  found = group(reports_from(drawn), verdicts, version("4.{minor}"))
    .map(it => (it.signature, it.status, it.installations, it.reports.size, it.first_seen))
  expect found.sorted_by(it => it.0) == expected.sorted_by(it => it.0)
}
