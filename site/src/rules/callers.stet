// Sorts a group's reports by who called its leading function, who called those, and so on.
import ./groups { Group }
import ./release { Release }
import ./report { Report, first_seen_in }
import ./verdicts { Verdicts, without_repeats }

// The reports that came through one caller, each with only the callers beyond it left in its stack.
// The function is none for the reports whose stacks have run out. As in a group, the `older`
// reports aren't counted.
pub data Branch { function: Text?, reports: List<Report>, older: List<Report> }

pub fn Branch.first_seen(self) -> Release { first_seen_in(@reports, @older) }

// Returns the group's reports, each with only the callers of the leading function in its stack. A
// group that blames nobody has no such function, so it keeps its whole stacks.
pub fn trunk_of(group: Group, verdicts: Verdicts, shows_bystanders: Bool) -> Branch {
  claim result.reports.size == group.reports.size and result.older.size == group.older.size

  leader = group.signature.last()
    else return Branch { function: none, reports: group.reports, older: group.older }
  Branch {
    function: leader,
    reports: cut_to_callers(group.reports, leader, verdicts, shows_bystanders),
    older: cut_to_callers(group.older, leader, verdicts, shows_bystanders),
  }
}

fn cut_to_callers(
  reports: [Report],
  leader: Str,
  verdicts: Verdicts,
  shows_bystanders: Bool,
) -> List<Report> {
  // A function's family is slow to find, so each is only looked up once.
  var is_shown = Map<Text, Bool>()
  reports.map(report => {
    functions = without_repeats(report.stack)
    at = functions.find(leader) else panic("a signature comes from its reports' stacks")
    callers = functions[at + 1..].filter(it => {
      shows_bystanders or is_shown.get_or_insert_by(it, () => verdicts.get(it) != :bystander)
    })

    Report { ..report, stack: callers }
  })
}

// Puts each report on one branch, and leaves out the callers that have only older ones. The branch
// with the most reports comes first.
pub fn fork(trunk: Branch) -> List<Branch> {
  older = trunk.older.group_by(nearest_caller)
  trunk.reports.group_by(nearest_caller)
    .map((function, those) => Branch {
      function,
      reports: those.map(without_nearest_caller),
      older: if older.get(function) is some(found) {
        found.map(without_nearest_caller)
      } else {
        []
      },
    })
    .sorted_by(branch => (-branch.reports.size, branch.function else ""))
}

// Every stack ends somewhere, so further from the trunk it isn't worth showing where.
pub fn Branch.twigs(self) -> List<Branch> { fork(self).filter(it => it.function is not none) }

// Callers that all began to crash in one release probably share a bug, and others probably don't.
// The reports only go back to `oldest`, so to share that release says nothing.
pub fn clue_from(trunk: Branch, oldest: Release) -> Text {
  callers = fork(trunk).filter(it => it.function is not none)
  starts = Set.of(callers.map(it => it.first_seen())).into_list()
  match (callers.size, starts.size) {
    (0, _) => ""
    (1, _) => "It has only one caller."
    (_, 1) if starts[0] == oldest =>
      "Its {callers.size} callers were all crashing in the oldest release here."
    (_, 1) =>
      "Its {callers.size} callers all began to crash in {starts[0].name()}, which suggests one bug."
    else => "Its {callers.size} callers began to crash in {starts.size} different releases, which suggests several bugs."
  }
}

fn nearest_caller(report: Report) -> Text? { report.stack.first() }

fn without_nearest_caller(report: Report) -> Report {
  Report { ..report, stack: report.stack[min(1, report.stack.size)..] }
}
