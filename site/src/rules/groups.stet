// Sorts reports into groups by their signatures, and ranks the groups.
import ./release { Release }
import ./report { Report, count_installations, first_seen_in, is_counted }
import ./signature_cache { SignatureCache }
import ./verdicts {
  Signature, Status, Verdicts, blame_waits_at, signature_of, status_fits, status_fits_its_stack,
  status_of,
}

// `reports` has those that are counted. The `older` ones are from before the chosen release, and of
// the figures they only affect `first_seen`.
pub type Group {
  pub readonly signature: Signature,
  pub readonly status: Status,
  pub readonly reports: List<Report>,
  pub readonly older: List<Report>,
  pub readonly installations: Int,
  pub readonly first_seen: Release,
}
  claim not @reports.is_empty()
  claim @installations == count_installations(@reports)
  claim @first_seen == first_seen_in(@reports, @older)

fn Group.new(
  take signature: Signature,
  status: Status,
  take reports: List<Report>,
  take older: List<Report>,
) -> Group {
  require not reports.is_empty()
  claim result.signature == old signature and result.status == status
  claim result.reports == old reports and result.older == old older

  (installations, first_seen) = (count_installations(reports), first_seen_in(reports, older))
  Group { signature, status, reports, older, installations, first_seen }
}

// Of two bugs that affect as many installations, the newer comes first, since it has had less time
// to spread.
fn ranks_above(a: Group, b: Group) -> Bool {
  if a.installations != b.installations { return a.installations > b.installations }
  if a.first_seen != b.first_seen { return a.first_seen > b.first_seen }
  a.signature < b.signature
}

fn rank(edit groups: List<Group>) {
  proved require groups.all_distinct(it => it.signature)
  claim is_permutation(groups, old groups)
  claim is_ranked(groups)

  groups.sort_with(ranks_above)
}

// No two groups tie, so there's only one way to rank them.
pub spec fn is_ranked(groups: [Group]) -> Bool {
  every below in 0..groups.size {
    every above in 0..below { belongs_above(groups[above], groups[below]) }
  }
}

pub spec fn belongs_above(a: Group, b: Group) -> Bool {
  a.installations > b.installations
    or (a.installations == b.installations and a.first_seen > b.first_seen)
    or (a.installations == b.installations
      and a.first_seen == b.first_seen
      and a.signature < b.signature)
}

fn by_signature(reports: [Report], verdicts: Verdicts) -> Map<Signature, List<Report>> {
  claim every report in reports { result.has(signature_of(report.stack, verdicts)) }
  claim result.entry_list().sum(entry => entry.value.size) == reports.size
  claim every signature, those in result {
    not those.is_empty()
      and identical(
        those,
        reports.filter(report => signature_of(report.stack, verdicts) == signature),
      )
  }

  var cache = SignatureCache(verdicts)
  members = reports.group_by(report => {
    invariant identical(cache.verdicts, verdicts)

    cache.signature_of(report.stack)
  })

  proof sizes_add_up(reports, report => signature_of(report.stack, verdicts), members)
  members
}

proof fn sizes_add_up(
  reports: [Report],
  key: fn(Report) -> Signature,
  members: Map<Signature, List<Report>>,
) {
  require every report in reports { members.has(key(report)) }
  require every signature, those in members {
    identical(those, reports.filter(it => key(it) == signature))
  }

  claim members.entry_list().sum(entry => entry.value.size) == reports.size

  sum_by_groups(reports, key, members, _ => 1)
}

// Makes the groups, in no useful order. The older reports only join those that are there already.
fn gather(reports: [Report], older: [Report], verdicts: Verdicts) -> List<Group> {
  claim every report in reports { result.count(it => it.reports.has(report)) == 1 }
  claim result.sum(it => it.reports.size) == reports.size
  claim every it in result { is_made_from(it, reports, older, verdicts) }
  claim result.all_distinct(it => it.signature)

  (members, past) = (by_signature(reports, verdicts), by_signature(older, verdicts))
  groups = members.map((signature, those) => {
    Group(signature, status_of(signature, verdicts), those, past.get(signature) else [])
  })

  prove groups.map(it => it.reports.size) == members.entry_list().map(entry => entry.value.size)
  prove every it in groups { is_made_from(it, reports, older, verdicts) }
  prove every report in reports { groups.count(it => it.reports.has(report)) == 1 } by {
    spec at = members.position(signature_of(report.stack, verdicts)) else 0
    prove groups[at].reports.has(report)
    count_differs_at(groups, at, it => it.reports.has(report), _ => false)
  }

  groups
}

spec fn is_made_from(group: Group, reports: [Report], older: [Report], verdicts: Verdicts) -> Bool {
  group.reports == reports.filter(report => signature_of(report.stack, verdicts) == group.signature)
    and group.older
      == older.filter(report => signature_of(report.stack, verdicts) == group.signature)
    and group.status == status_of(group.signature, verdicts)
}

// The group has all the reports with its signature, and only those. It counts the right ones.
pub spec fn is_whole(
  group: Group,
  reports: [Report],
  verdicts: Verdicts,
  chosen_release: Release?,
) -> Bool {
  counted = reports.filter(it => is_counted(it, chosen_release))
  is_made_from(group, counted, reports.filter(it => not is_counted(it, chosen_release)), verdicts)
}

// Returns the bug list, with the worst first. It leaves out the groups that have no counted report.
pub fn group(
  reports: [Report],
  verdicts: Verdicts,
  chosen_release: Release? = none,
) -> List<Group> {
  // Every counted report sits in exactly one group, and the groups count nothing else.
  claim every report in reports {
    if is_counted(report, chosen_release) { result.count(it => it.reports.has(report)) == 1 }
  }

  claim result.sum(it => it.reports.size) == reports.count(it => is_counted(it, chosen_release))
  claim every it in result { is_whole(it, reports, verdicts, chosen_release) }
  claim is_ranked(result)
  claim result.all_distinct(it => it.signature)

  // A group is in doubt just when its reports' blame waits at a function that hasn't been judged.
  claim every it in result {
    every report in it.reports { status_fits(it.status, it.signature, report.stack, verdicts) }
  }

  counted = reports.filter(it => is_counted(it, chosen_release))
  var groups = gather(counted, reports.filter(it => not is_counted(it, chosen_release)), verdicts)
  rank(edit groups)
  prove every it in groups {
    every report in it.reports { status_fits(it.status, it.signature, report.stack, verdicts) }
  } by {
    status_fits_its_stack(report.stack, verdicts)
  }

  groups
}

// Returns the position of the group that's next in the queue.
pub fn largest_doubtful(groups: [Group]) -> Int? {
  claim (result is none) == every it in groups { it.status != :doubtful }
  claim if result is some(at) {
    groups[at].status == :doubtful and every it in groups {
      it.status != :doubtful or it.installations <= groups[at].installations
    }
  }

  // Of those that are as large, it's the one that ranks highest.
  claim if result is some(at) {
    every it in groups[..at] {
      it.status != :doubtful or it.installations < groups[at].installations
    }
  }

  largest = try groups.find_max_by(it => (it.status == :doubtful, it.installations))
  if groups[largest].status == :doubtful { largest } else { none }
}

// The queue never asks a question that's been answered, and ends just when no counted report waits
// on one.
pub proof fn queue_asks_just_what_is_open(
  reports: [Report],
  verdicts: Verdicts,
  chosen_release: Release?,
) {
  spec groups = group(reports, verdicts, chosen_release)
  claim if largest_doubtful(groups) is some(at) {
    groups[at].signature.last() is some(function) and verdicts.get(function) is none
  }

  claim (largest_doubtful(groups) is none) == every report in reports {
    not is_counted(report, chosen_release)
      or every at in 0..report.stack.size { not blame_waits_at(report.stack, at, verdicts) }
  }

  prove every report in reports {
    not is_counted(report, chosen_release)
      or any it in groups { status_fits(it.status, it.signature, report.stack, verdicts) }
  } by {
    if is_counted(report, chosen_release) {
      prove groups.count(it => it.reports.has(report)) == 1
      prove any it in groups { it.reports.has(report) }
    }
  }

  if largest_doubtful(groups) is some(next) {
    spec waiting = groups[next].reports[0]
    prove reports.has(waiting) and is_counted(waiting, chosen_release)
    prove any at in 0..waiting.stack.size { blame_waits_at(waiting.stack, at, verdicts) }
  }
}
