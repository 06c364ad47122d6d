// The proofs of what choosing a release does to the bug list, and of what it leaves alone.
import ./groups { Group, group, is_whole }
import ./release { Release }
import ./report { Report, count_installations, is_counted }
import ./verdicts { Verdicts, signature_of }

// A group's reports and installations are just those from the chosen release onward.
pub proof fn counts_from_the_release(
  reports: [Report],
  verdicts: Verdicts,
  chosen_release: Release,
) {
  spec groups = group(reports, verdicts, chosen_release)
  claim every bug in groups {
    recent = reports
      .filter(it => it.release >= chosen_release)
      .filter(it => signature_of(it.stack, verdicts) == bug.signature)
    bug.reports == recent and bug.installations == count_installations(recent)
  }

  // No crash from those releases goes unlisted, and no group is listed for its old crashes alone.
  claim every report in reports {
    if report.release >= chosen_release { groups.count(bug => bug.reports.has(report)) == 1 }
  }

  claim every bug in groups {
    any it in bug.reports { it.release >= chosen_release }
  }
}

// With no release chosen, every report sits in exactly one group.
pub proof fn all_releases_count_everything(reports: [Report], verdicts: Verdicts) {
  spec groups = group(reports, verdicts, none)
  claim every report in reports { groups.count(bug => bug.reports.has(report)) == 1 }
  claim groups.sum(bug => bug.reports.size) == reports.size
}

pub proof fn first_release_ignores_the_choice(
  reports: [Report],
  verdicts: Verdicts,
  one: Release?,
  another: Release?,
) {
  claim every a in group(reports, verdicts, one) {
    every b in group(reports, verdicts, another) {
      if a.signature == b.signature { a.first_seen == b.first_seen }
    }
  }

  prove every a in group(reports, verdicts, one) {
    every b in group(reports, verdicts, another) {
      if a.signature == b.signature { a.first_seen == b.first_seen }
    }
  } by {
    begins_with_its_oldest(a, reports, verdicts, one)
    begins_with_its_oldest(b, reports, verdicts, another)
  }
}

// A bug's first release is the oldest among all its loaded reports, counted or not.
pub proof fn old_bug_never_passes_for_new(
  reports: [Report],
  verdicts: Verdicts,
  chosen_release: Release?,
) {
  claim every bug in group(reports, verdicts, chosen_release) { is_oldest(bug, reports, verdicts) }

  prove every bug in group(reports, verdicts, chosen_release) {
    is_oldest(bug, reports, verdicts)
  } by {
    begins_with_its_oldest(bug, reports, verdicts, chosen_release)
  }
}

spec fn is_oldest(bug: Group, reports: [Report], verdicts: Verdicts) -> Bool {
  is_reported = any it in reports {
    signature_of(it.stack, verdicts) == bug.signature and it.release == bug.first_seen
  }

  is_reported and every it in reports {
    if signature_of(it.stack, verdicts) == bug.signature { bug.first_seen <= it.release }
  }
}

proof fn begins_with_its_oldest(
  bug: Group,
  reports: [Report],
  verdicts: Verdicts,
  chosen_release: Release?,
) {
  require is_whole(bug, reports, verdicts, chosen_release)
  claim is_oldest(bug, reports, verdicts)
}

// The dialog for a family tries the counted reports alone, and they make as many groups as the
// list.
pub proof fn counted_make_as_many_groups(
  reports: [Report],
  verdicts: Verdicts,
  chosen_release: Release?,
) {
  spec counted = reports.filter(it => is_counted(it, chosen_release))
  spec (alone, listed) = (group(counted, verdicts), group(reports, verdicts, chosen_release))
  claim alone.size == listed.size

  filter_all(counted, it => is_counted(it, none))
  no_more_groups(alone, listed, counted, verdicts)
  no_more_groups(listed, alone, counted, verdicts)
}

proof fn no_more_groups(
  some_groups: [Group],
  others: [Group],
  counted: [Report],
  verdicts: Verdicts,
) {
  require some_groups.all_distinct(it => it.signature)
  require every it in some_groups {
    it.reports == counted.filter(report => signature_of(report.stack, verdicts) == it.signature)
  }

  require every it in others {
    it.reports == counted.filter(report => signature_of(report.stack, verdicts) == it.signature)
  }

  require every report in counted { others.count(it => it.reports.has(report)) == 1 }
  claim some_groups.size <= others.size

  prove every bug in some_groups { others.map(it => it.signature).has(bug.signature) } by {
    prove any it in others { it.reports.has(bug.reports[0]) }
  }

  pigeonhole(some_groups, it => it.signature, others.map(it => it.signature))
}
