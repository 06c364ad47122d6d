// Works out what other verdicts would do to all the reports. With thousands of those it takes a
// while, so it's done a part at a time, and the page can take keys in between.
import ./groups { group }
import ./regrouping { Regrouping }
import ./report { Report }
import ./verdicts { Signature, Verdicts, signature_of }

pub data Outcome { regrouped: Int, groups: Int }

pub type Trial {
  pub readonly reports: List<Report>,
  pub readonly before: Verdicts,
  pub readonly after: Verdicts,
  regrouping: Regrouping,
  tried: Int = 0,
  regrouped: Int = 0,
  signatures: Set<Signature> = Set(),
}
  claim 0 <= @tried <= @reports.size
  claim @regrouping.is_between(@before, @after)
  claim @regrouped == @reports[..@tried].count(it => regroups(it, @before, @after))
  claim are_signatures_of(@signatures, @reports[..@tried], @after)

spec fn regroups(report: Report, before: Verdicts, after: Verdicts) -> Bool {
  signature_of(report.stack, before) != signature_of(report.stack, after)
}

spec fn are_signatures_of(
  signatures: Set<Signature>,
  reports: [Report],
  verdicts: Verdicts,
) -> Bool {
  every signature: Signature {
    signatures.has(signature) == any it in reports { signature_of(it.stack, verdicts) == signature }
  }
}

pub fn Trial.new(reports: [Report], before: Verdicts, after: Verdicts) -> Trial {
  claim result.reports == reports
  claim identical(result.before, before) and identical(result.after, after)

  Trial { reports, before, after, regrouping: Regrouping(before, after) }
}

// Tries up to `most` more of the reports, and returns the outcome once they've all been tried.
pub fn Trial.advance(edit self, most: Size) -> Outcome? {
  claim identical((@reports, @before, @after), old (@reports, @before, @after))
  claim @tried == min(old @tried + most, @reports.size)
  claim (result is none) == (@tried < @reports.size)
  claim if result is some(outcome) {
    outcome.regrouped == @reports.count(it => regroups(it, @before, @after))
      and outcome.groups == group(@reports, @after).size
  }

  end = min(@tried + most, @reports.size)
  for at in @tried..end {
    invariant @regrouping.is_between(@before, @after)
    invariant are_signatures_of(@signatures, @reports[..at], @after)

    move = @regrouping.follow(@reports[at])
    if move.regroups() { @regrouped += 1 }
    @signatures.add(move.to)
  }

  @tried = end
  if @tried < @reports.size { return none }
  proof one_group_each(@signatures, @reports, @after)
  Outcome { regrouped: @regrouped, groups: @signatures.size }
}

proof fn one_group_each(signatures: Set<Signature>, reports: [Report], verdicts: Verdicts) {
  require are_signatures_of(signatures, reports, verdicts)
  claim signatures.size == group(reports, verdicts).size

  spec groups = group(reports, verdicts)
  prove every it in groups { signatures.has(it.signature) }

  prove every report in reports {
    groups.map(it => it.signature).has(signature_of(report.stack, verdicts))
  } by {
    prove any it in groups { it.reports.has(report) }
  }

  pigeonhole(groups, it => it.signature, signatures.keys())
  pigeonhole(signatures.keys(), it => it, groups.map(it => it.signature))
}
