import ../rules/groups { group }
import ../rules/helpers { judged }
import ./sample { plant_bugs }

const plumbing = "objc_msgSend swift_release abort free Log.fatal CFRunLoopRun main"
const shared = "Array.subscript JSON.decode Database.execute"

fn misses(verdicts: Verdicts) -> List<Outcome> {
  planted = plant_bugs()
  groups = group(planted.flat_map(bug => bug.reports), verdicts)
  findings(planted, groups, verdicts).map(it => it.outcome).filter(it => it != :isolated)
}

test "the right verdicts isolate every bug" {
  expect misses(judged(bystanders: plumbing, with_callers: shared)).is_empty()
}

test "helpers that are passed over mix two pairs of bugs" {
  expect misses(judged(bystanders: "{plumbing} {shared}")) == [:mixed, :mixed, :mixed, :mixed]
}

test "a culprit that's passed over scatters its bug" {
  expect misses(judged(bystanders: "{plumbing} ImageCache.evict", with_callers: shared))
    == [:scattered(4)]
}

test "the score goes by families too" {
  families = "objc_* swift_* abort free Log.* CF* main"
  expect misses(judged(bystanders: families, with_callers: "Array.* JSON.* Database.*")).is_empty()
}
