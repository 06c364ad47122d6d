// The proof that the same verdicts give the same groups in any order. The lists are equal place by
// place, so the ranks are the same too, and so is the queue's next question.
import ./groups { Group, belongs_above, group, is_whole, largest_doubtful }
import ./release { Release }
import ./report { Report, is_counted }
import ./verdicts { Subject, Verdict, Verdicts, same_signature, signature_of, with_verdict }

pub data Ruling { subject: Subject, verdict: Verdict }

// Gives the verdicts one after another, as an engineer would.
pub fn give_in_turn(rulings: [Ruling]) -> Verdicts {
  proved require rulings.all_distinct(it => it.subject)
  claim every it in rulings { result.given_to(it.subject) == it.verdict }
  claim every subject: Subject {
    result.given_to(subject) is none or any it in rulings { it.subject == subject }
  }

  var verdicts = Verdicts {}
  for ruling in rulings {
    verdicts = with_verdict(verdicts, ruling.subject, ruling.verdict)
  }

  verdicts
}

pub proof fn order_makes_no_difference(
  reports: [Report],
  one_order: [Ruling],
  another: [Ruling],
  chosen_release: Release?,
) {
  require one_order.all_distinct(it => it.subject), is_permutation(one_order, another)
  claim group(reports, give_in_turn(one_order), chosen_release)
    == group(reports, give_in_turn(another), chosen_release)

  history_makes_no_difference(
    reports,
    give_in_turn(one_order),
    give_in_turn(another),
    chosen_release,
  )
}

// Only the verdicts that stand matter, and not those that were changed or withdrawn on the way.
pub proof fn history_makes_no_difference(
  reports: [Report],
  a: Verdicts,
  b: Verdicts,
  chosen_release: Release?,
) {
  require every subject: Subject { a.given_to(subject) == b.given_to(subject) }
  claim group(reports, a, chosen_release) == group(reports, b, chosen_release)
  claim largest_doubtful(group(reports, a, chosen_release))
    == largest_doubtful(group(reports, b, chosen_release))

  prove every function: Text { a.get(function) == b.get(function) } by {
    same_verdict(a, b, function)
  }

  prove every it in group(reports, a, chosen_release) {
    group(reports, b, chosen_release).has(it)
  } by {
    has_twin(reports, a, b, chosen_release, it)
  }

  // The same holds the other way round.
  prove every it in group(reports, b, chosen_release) {
    group(reports, a, chosen_release).has(it)
  } by {
    // Here it's the second list's group that has a twin.
    has_twin(reports, b, a, chosen_release, it)
  }

  // Both lists have the same groups, and there's only one way to rank those.
  same_members_sorted(
    group(reports, a, chosen_release),
    group(reports, b, chosen_release),
    belongs_above,
  )
}

// Two families that a function matches are never as long, so it can't matter which came first.
proof fn same_verdict(a: Verdicts, b: Verdicts, function: Str) {
  require every subject: Subject { a.given_to(subject) == b.given_to(subject) }
  claim a.get(function) == b.get(function)

  prove a.given_to(:function(function)) == b.given_to(:function(function))
  prove every text: Text { a.families.get(text) == b.families.get(text) } by {
    prove a.given_to(:family(text)) == b.given_to(:family(text))
  }
}

// A group's twin is the one that holds its first report under the other verdicts.
proof fn has_twin(
  reports: [Report],
  a: Verdicts,
  b: Verdicts,
  chosen_release: Release?,
  original: Group,
) {
  require every function: Text { a.get(function) == b.get(function) }
  require is_whole(original, reports, a, chosen_release)
  claim group(reports, b, chosen_release).has(original)

  prove every report in reports {
    signature_of(report.stack, a) == signature_of(report.stack, b)
  } by {
    same_signature(report.stack, a, b)
  }

  first = original.reports[0]
  prove reports.has(first) and is_counted(first, chosen_release)
  prove signature_of(first.stack, b) == original.signature

  // Some group holds that report, so the search below finds one.
  prove group(reports, b, chosen_release).count(it => it.reports.has(first)) == 1
  if group(reports, b, chosen_release).first_where(it => it.reports.has(first)) is some(twin) {
    prove is_whole(twin, reports, b, chosen_release)
    holds_its_signature(twin, reports, b, chosen_release, first)
    same_group(reports, a, b, chosen_release, original, twin)
  }
}

proof fn holds_its_signature(
  bug: Group,
  reports: [Report],
  verdicts: Verdicts,
  chosen_release: Release?,
  report: Report,
) {
  require is_whole(bug, reports, verdicts, chosen_release), bug.reports.has(report)
  claim signature_of(report.stack, verdicts) == bug.signature
}

proof fn same_group(
  reports: [Report],
  a: Verdicts,
  b: Verdicts,
  chosen_release: Release?,
  original: Group,
  twin: Group,
) {
  require every function: Text { a.get(function) == b.get(function) }
  require every report in reports {
    signature_of(report.stack, a) == signature_of(report.stack, b)
  }

  require is_whole(original, reports, a, chosen_release), is_whole(twin, reports, b, chosen_release)
  require twin.signature == original.signature
  claim twin == original

  filter_same(
    reports.filter(it => is_counted(it, chosen_release)),
    it => signature_of(it.stack, a) == original.signature,
    it => signature_of(it.stack, b) == twin.signature,
  )
  filter_same(
    reports.filter(it => not is_counted(it, chosen_release)),
    it => signature_of(it.stack, a) == original.signature,
    it => signature_of(it.stack, b) == twin.signature,
  )
}
