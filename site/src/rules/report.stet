import json { Json }
import ./release { Release }

// One crash. The stack names the functions that were running, from the one that failed down to its
// outermost caller.
pub data Report {
  id: Text,
  installation: Text,
  release: Release,
  error: Text = "",
  stack: List<Text>,
}

pub Report is Json

// An installation counts once, however often it has crashed.
pub fn count_installations(reports: [Report]) -> Int {
  claim result == range_list(0, reports.size).count(at => is_first_from_installation(reports, at))

  var seen = Set<Text>()
  for done, report in reports {
    invariant seen.size == range_list(0, done).count(at => is_first_from_installation(reports, at))
    invariant every name: Text {
      seen.has(name) == any at in 0..done { reports[at].installation == name }
    }

    seen.add(report.installation)
  }

  seen.size
}

spec fn is_first_from_installation(reports: [Report], at: Int) -> Bool {
  0 <= at < reports.size
    and every earlier in 0..at { reports[earlier].installation != reports[at].installation }
}

// Returns the oldest release that any of these reports came from.
pub fn first_release(reports: [Report]) -> Release {
  require not reports.is_empty()
  claim any report in reports { report.release == result }
  claim every report in reports { result <= report.release }

  oldest = reports.min_by(report => report.release) else panic("there's at least one report")
  oldest.release
}

// An old bug mustn't pass for a new one, so this goes by the reports that aren't counted too.
pub fn first_seen_in(counted: [Report], older: [Report]) -> Release {
  require not counted.is_empty()
  claim counted.any(it => it.release == result) or older.any(it => it.release == result)
  claim counted.all(it => result <= it.release) and older.all(it => result <= it.release)

  first = first_release(counted)
  if older.is_empty() { first } else { min(first, first_release(older)) }
}

// Reports are counted from a chosen release onward. With none chosen, they all are.
pub fn is_counted(report: Report, chosen_release: Release?) -> Bool {
  report.release >= (chosen_release else return true)
}

// Returns each release that any of the reports came from once, newest first.
pub fn releases_in(reports: [Report]) -> List<Release> {
  claim every release: Release {
    result.has(release) == any it in reports { it.release == release }
  }

  claim every later in 0..result.size {
    every earlier in 0..later { result[earlier] > result[later] }
  }

  var releases = Set.of(reports.map(it => it.release)).into_list()
  put_newest_first(edit releases)
  releases
}

fn put_newest_first(edit releases: List<Release>) {
  proved require releases.all_distinct(it => it)
  claim is_permutation(releases, old releases)
  claim every later in 0..releases.size {
    every earlier in 0..later { releases[earlier] > releases[later] }
  }

  prove is_strict_weak_order(releases, (a, b) => a > b)
  releases.sort_with((a, b) => a > b)
}
