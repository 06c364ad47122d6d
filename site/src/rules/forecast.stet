// Says what a verdict would do to a group, before it's given.
import ./groups { Group, group }
import ./tree_layout { most_first_branches }
import ./verdicts { Verdict, Verdicts, title_of, with_verdict }

// `parts` has the number of the group's reports that would go to each successor, largest first.
// The smallest share a part, as they share a box in the tree.
pub data Forecast { parts: List<Int>, summary: Text }

pub fn forecast(open: Group, all: [Group], verdicts: Verdicts, verdict: Verdict) -> Forecast {
  leader = open.signature.last() else panic("a group that blames nobody takes no verdict")
  successors = group(open.reports, with_verdict(verdicts, :function(leader), verdict))
  others = Set.of(all.map(it => it.signature).filter(it => it != open.signature))
  joining = successors.count(it => others.has(it.signature))
  summary = match successors {
    [only] if only.signature == open.signature => "Stays together"
    [only] if joining > 0 => "Joins {title_of(only.signature)}"
    [only] => "Becomes {title_of(only.signature)}"
    _ if joining > 0 =>
      "Splits {successors.size} ways, and joins {joining.with_noun("group", "groups")}"
    else => "Splits {successors.size} ways"
  }

  sizes = successors.map(it => it.reports.size).sorted().reversed()
  alone = min(sizes.size, most_first_branches) - 1
  Forecast { parts: sizes[..alone].list() + [sizes[alone..].sum()], summary }
}

// A verdict is about a function, so it applies to every group that's blamed on that function.
pub fn count_others_affected(open: Group, all: [Group]) -> Int {
  leader = open.signature.last() else return 0
  all.count(it => it.signature != open.signature and it.signature.has(leader))
}
