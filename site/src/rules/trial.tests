import ./helpers { Crash, Target, judged, library_crashes, reports_from, verdicts_from }
import ./verdicts { Verdict, with_verdict }

fn outcome_of(take trial: Trial, most: Size) -> Outcome {
  loop {
    if trial.advance(most) is some(outcome) { return outcome }
  }
}

test "a trial counts the reports that would regroup, and the groups that there would be" {
  outcomes = Verdict.all.map(verdict => {
    after = with_verdict(judged(), :family("sys."), verdict)
    outcome_of(Trial(library_crashes(), judged(), after), 3)
  })

  expect outcomes.map(it => (it.regrouped, it.groups)) == [(0, 4), (6, 5), (6, 7)]
}

test "in parts of any size, it agrees with regrouping the reports" (
  crashes: List<Crash>,
  rulings: List<(Target, Verdict)>,
  target: Target,
  verdict: Verdict,
) {
  (reports, before) = (reports_from(crashes), verdicts_from(rulings))
  after = with_verdict(before, target.subject(), verdict)
  groups = group(reports, after)
  regrouped =
    groups.sum(bug => bug.reports.count(it => signature_of(it.stack, before) != bug.signature))
  expect outcome_of(Trial(reports, before, after), each(1, 2, 100))
    == Outcome { regrouped, groups: groups.size }
}
