// Ways to cut up a group's reports, other than by caller.
import ./release { Release }
import ./report { Report, count_installations }

// Counts the installations that crashed on each release that any of `all` came from, oldest first.
// One that crashed before and after an update counts for both releases.
pub fn installations_by_release(reports: [Report], all: [Report]) -> List<(Release, Int)> {
  by_release = reports.group_by(it => it.release)
  Set.of(all.map(it => it.release)).into_list().sorted().map(release => {
    (release, if by_release.get(release) is some(those) { count_installations(those) } else { 0 })
  })
}

// Counts the reports that name each error, commonest first and then by text.
pub fn common_errors(reports: [Report]) -> List<(Text, Int)> {
  claim every report in reports {
    report.error.is_blank() or any row in result { row.0 == report.error }
  }

  claim every row in result {
    not row.0.is_blank() and row.1 > 0 and row.1 == reports.count(it => it.error == row.0)
  }

  // No two rows tie, so the order of the reports can't affect theirs.
  claim every below in 0..result.size {
    every above in 0..below {
      result[above].1 > result[below].1
        or (result[above].1 == result[below].1 and result[above].0 < result[below].0)
    }
  }

  var counts = Map<Text, Int>()
  for done, report in reports {
    invariant every error: Text {
      seen = reports[..done].count(it => it.error == error)
      counts.get(error) == if error.is_blank() or seen == 0 { none } else { some(seen) }
    }

    if not report.error.is_blank() { counts.increment(report.error) }
  }

  var rows = counts.into_list()
  rows.sort_with((a, b) => if a.1 != b.1 { a.1 > b.1 } else { a.0 < b.0 })
  rows
}

// Counts the reports that have each stack, commonest first.
pub fn common_stacks(reports: [Report]) -> List<(List<Text>, Int)> {
  var counts = Map<List<Text>, Int>()
  for report in reports { counts.increment(report.stack) }
  counts.into_list().sorted_by(((_, count)) => -count)
}
