import ../rules/report { first_release }

test "the sample has thousands of reports, each with its own id" {
  reports = plant_bugs().flat_map(bug => bug.reports)
  expect 5000 < reports.size < 7000
  expect Set.of(reports.map(report => report.id)).size == reports.size
}

test "each bug is first seen in the release that it was planted in" {
  expect plant_bugs().map(bug => first_release(bug.reports).name()) == bugs.map(bug => bug.since)
}
