// Compares the groups with the bugs that were really planted.
import ../rules/groups { Group }
import ../rules/verdicts { Signature, Verdicts, signature_of }
import ./sample { Planted }

// A bug is isolated if one group holds all of its reports and no others.
pub type Outcome = isolated | mixed | scattered(groups: Int)

// `signature` names the lowest ranked group that has any of the bug's reports, where strays are.
pub data Finding { story: Text, outcome: Outcome, signature: Signature }

// The bugs that weren't isolated come first.
pub fn findings(planted: [Planted], groups: [Group], verdicts: Verdicts) -> List<Finding> {
  planted.map(bug => finding_for(bug, groups, verdicts)).sorted_by(it => it.outcome == :isolated)
}

fn finding_for(bug: Planted, groups: [Group], verdicts: Verdicts) -> Finding {
  signatures = Set.of(bug.reports.map(report => signature_of(report.stack, verdicts)))
  home =
    groups.last_where(it => signatures.has(it.signature)) else panic("every report has a group")
  outcome: Outcome = if signatures.size > 1 {
    :scattered(signatures.size)
  } else if home.reports.size > bug.reports.size {
    :mixed
  } else {
    :isolated
  }

  Finding { story: bug.story, outcome, signature: home.signature }
}
