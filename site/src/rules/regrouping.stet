// Compares the groups that reports are in before a change of verdicts, and after it.
import ./report { Report }
import ./signature_cache { SignatureCache }
import ./verdicts { Signature, Verdicts, could_be_named, signature_of }

// A report goes from the first group to the second, which may be the same group.
pub data Move { from: Signature, to: Signature }

pub fn Move.regroups(self) -> Bool { @from != @to }

pub type Regrouping { pub readonly before: SignatureCache, pub readonly after: SignatureCache }

pub fn Regrouping.new(before: Verdicts, after: Verdicts) -> Regrouping {
  claim result.is_between(before, after)

  Regrouping { before: SignatureCache(before), after: SignatureCache(after) }
}

pub spec fn Regrouping.is_between(self, before: Verdicts, after: Verdicts) -> Bool {
  identical(@before.verdicts, before) and identical(@after.verdicts, after)
}

pub spec fn move_of(report: Report, before: Verdicts, after: Verdicts) -> Move {
  Move { from: signature_of(report.stack, before), to: signature_of(report.stack, after) }
}

pub fn Regrouping.follow(edit self, report: Report) -> Move {
  claim @is_between(old @before.verdicts, old @after.verdicts)
  claim result == move_of(report, @before.verdicts, @after.verdicts)

  Move { from: @before.signature_of(report.stack), to: @after.signature_of(report.stack) }
}

// Returns each move that any of the reports makes, once.
pub fn moves_between(reports: [Report], before: Verdicts, after: Verdicts) -> List<Move> {
  claim every report in reports { result.has(move_of(report, before, after)) }
  claim every move in result {
    any report in reports { move == move_of(report, before, after) }
  }

  var regrouping = Regrouping(before, after), moves = Set<Move>()
  for done, report in reports {
    invariant every move: Move {
      moves.has(move) == any it in reports[..done] { move == move_of(it, before, after) }
    }

    moves.add(regrouping.follow(report))
  }

  moves.into_list()
}

pub fn count_regrouped(reports: [Report], before: Verdicts, after: Verdicts) -> Int {
  claim result
    == reports.count(it => signature_of(it.stack, before) != signature_of(it.stack, after))

  var regrouping = Regrouping(before, after), regrouped = 0
  for report in reports {
    if regrouping.follow(report).regroups() { regrouped += 1 }
  }

  regrouped
}

// A group can split and still be there, if some of its reports stay behind.
pub fn has_lost_reports(
  group: Signature,
  reports: [Report],
  before: Verdicts,
  after: Verdicts,
) -> Bool {
  claim result == reports.any(it => {
    signature_of(it.stack, before) == group and signature_of(it.stack, after) != group
  })

  var regrouping = Regrouping(before, after)
  for report in reports {
    if not could_be_named(report.stack, group) { continue }
    move = regrouping.follow(report)
    if move.from == group and move.regroups() { return true }
  }

  false
}
