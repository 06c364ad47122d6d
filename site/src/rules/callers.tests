import ./groups { group }
import ./helpers { Crash, Minor, aging_crashes, crash, judged, reports_from, trunk_with, version }
import ./report { first_release }

fn summary(branches: [Branch]) -> List<Text> {
  branches.map(it => "{it.function else "none"} {it.reports.size}")
}

fn first_fork(stacks: [Str], verdicts: Verdicts, shows_bystanders: Bool = false) -> List<Branch> {
  groups = group(stacks.map(stack => crash("ann", "4.9", stack)), verdicts)
  expect groups.size == 1
  fork(trunk_of(groups[0], verdicts, shows_bystanders))
}

test "the tree begins below the leading function, with the busiest caller first" {
  stacks = ["index free chat", "abort index free feed tap", "index free feed timer", "index free"]
  branches = first_fork(stacks, judged(bystanders: "abort", with_callers: "index"))
  expect summary(branches) == ["feed 2", "none 1", "chat 1"]
  expect summary(branches[0].twigs()) == ["tap 1", "timer 1"]
  expect branches[1].twigs().is_empty() and branches[2].twigs().is_empty()
}

test "bystanders are passed over unless they're asked for" {
  (stacks, verdicts) = (["free thunk feed", "free feed"], judged(bystanders: "thunk"))
  expect summary(first_fork(stacks, verdicts)) == ["feed 2"]
  expect summary(first_fork(stacks, verdicts, shows_bystanders: true)) == ["feed 1", "thunk 1"]
}

test "a function isn't shown as its own caller" {
  expect summary(first_fork(["walk walk walk feed", "walk feed"], judged())) == ["feed 2"]
}

test "a group of bystanders shows its whole stacks" {
  branches = first_fork(["abort main", "main"], judged(bystanders: "abort main"))
  expect summary(branches) == ["abort 1", "main 1"]
}

test "the first branches are the groups that a verdict would split into" (crashes: List<Crash>) {
  for it in group(reports_from(crashes), judged(bystanders: "abort")) {
    leader = it.signature.last() else continue
    branches = fork(trunk_of(it, judged(bystanders: "abort"), false))
    successors = group(it.reports, judged(bystanders: "abort", with_callers: leader))
    expect summary(branches).sorted()
      == successors.map(next => "{next.signature.get(1) else "none"} {next.reports.size}").sorted()
  }
}

test "the clue compares the releases in which the callers were first seen" {
  oldest = version("4.8")
  together = [crash("ann", "4.9", "feed"), crash("bo", "4.9", "chat"), crash("cy", "5.0", "chat")]
  expect clue_from(trunk_with(together), oldest)
    == "Its 2 callers all began to crash in 4.9, which suggests one bug."
  expect clue_from(trunk_with(together[1..]), oldest) == "It has only one caller."
  expect clue_from(trunk_with([crash("ann", "4.9", "")]), oldest) == ""
  expect clue_from(trunk_with(together), together[0].release)
    == "Its 2 callers were all crashing in the oldest release here."
}

test "from a chosen release, the clue is about the callers that are left, and when they began" {
  reports = aging_crashes() + [crash("jo", "5.0", "free photo main")]
  free = group(reports, judged(), version("5.0"))[0]
  expect summary(fork(trunk_of(free, judged(), false))) == ["chat 1", "photo 1"]
  expect clue_from(trunk_of(free, judged(), false), version("4.9"))
    == "Its 2 callers began to crash in 2 different releases, which suggests several bugs."
}

// `whole` is the same branch with no release chosen.
fn check_branch(branch: Branch, whole: Branch, chosen_release: Release) {
  expect branch.first_seen() == first_release(whole.reports)
  expect branch.reports == whole.reports.filter(it => it.release >= chosen_release)
  left = whole.twigs().filter(twig => twig.reports.any(it => it.release >= chosen_release))
  twigs = Map.of(branch.twigs(), it => (it.function, it))
  expect twigs.size == left.size
  for it in left { check_branch(twigs[it.function], it, chosen_release) }
}

test "at any depth, a caller counts the later reports, and keeps its first release" (
  crashes: List<Crash>,
  minor: Minor,
  shows_bystanders: Bool,
) {
  (reports, verdicts, chosen_release) =
    (reports_from(crashes), judged(bystanders: "abort"), version("4.{minor}"))
  wholes =
    Map.of(group(reports, verdicts), it => (it.signature, trunk_of(it, verdicts, shows_bystanders)))
  for it in group(reports, verdicts, chosen_release) {
    check_branch(trunk_of(it, verdicts, shows_bystanders), wholes[it.signature], chosen_release)
  }
}
