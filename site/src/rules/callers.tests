import ./groups { group }
import ./helpers { Crash, crash, judged, reports_from }

fn summary(branches: [Branch]) -> List<Text> {
  branches.map(it => "{it.function else "none"} {it.reports.size}")
}

fn first_fork(stacks: [Str], verdicts: Verdicts, shows_bystanders: Bool = false) -> List<Branch> {
  groups = group(stacks.map(stack => crash("ann", "4.9", stack)), verdicts)
  expect groups.size == 1
  fork(trunk_of(groups[0], verdicts, shows_bystanders))
}

test "the tree begins below the leading function, with the busiest caller first" {
  stacks = ["index free chat", "abort index free feed tap", "index free feed timer", "index free"]
  branches = first_fork(stacks, judged(bystanders: "abort", with_callers: "index"))
  expect summary(branches) == ["feed 2", "none 1", "chat 1"]
  expect summary(branches[0].twigs()) == ["tap 1", "timer 1"]
  expect branches[1].twigs().is_empty() and branches[2].twigs().is_empty()
}

test "bystanders are passed over unless they're asked for" {
  (stacks, verdicts) = (["free thunk feed", "free feed"], judged(bystanders: "thunk"))
  expect summary(first_fork(stacks, verdicts)) == ["feed 2"]
  expect summary(first_fork(stacks, verdicts, shows_bystanders: true)) == ["feed 1", "thunk 1"]
}

test "a function isn't shown as its own caller" {
  expect summary(first_fork(["walk walk walk feed", "walk feed"], judged())) == ["feed 2"]
}

test "a group of bystanders shows its whole stacks" {
  branches = first_fork(["abort main", "main"], judged(bystanders: "abort main"))
  expect summary(branches) == ["abort 1", "main 1"]
}

test "the first branches are the groups that a verdict would split into" (crashes: List<Crash>) {
  for it in group(reports_from(crashes), judged(bystanders: "abort")) {
    leader = it.signature.last() else continue
    branches = fork(trunk_of(it, judged(bystanders: "abort"), false))
    successors = group(it.reports, judged(bystanders: "abort", with_callers: leader))
    expect summary(branches).sorted()
      == successors.map(next => "{next.signature.get(1) else "none"} {next.reports.size}").sorted()
  }
}

test "the clue compares the releases in which the callers were first seen" {
  oldest = crash("di", "4.8", "").release
  together = [crash("ann", "4.9", "feed"), crash("bo", "4.9", "chat"), crash("cy", "5.0", "chat")]
  expect clue_from(together, oldest)
    == "Its 2 callers all began to crash in 4.9, which suggests one bug."
  expect clue_from(together[1..], oldest) == "It has only one caller."
  expect clue_from([crash("ann", "4.9", "")], oldest) == ""
  expect clue_from(together, together[0].release)
    == "Its 2 callers were all crashing in the oldest release here."
}
