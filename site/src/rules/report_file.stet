// Reads and writes files of reports, which have a JSON object on each line.
import json
import ./report { Report }

pub data BadLine { number: Int, reason: Text }

// One bad line refuses the whole file, since figures from part of a file would mislead.
pub fn read(text: Str) -> List<Report> {
  var reports = List<Report>()
  for at, line in (text.strip_prefix("\u{feff}") else text).lines() {
    if not line.is_blank() { reports.push(read_line(line, at + 1)) }
  }

  reports
}

fn read_line(line: Str, number: Int) -> Report {
  report = json.decode<Report>(line) catch e { fail BadLine { number, reason: "{e}" } }
  if report.installation.is_blank() { fail BadLine { number, reason: "the installation is blank" } }
  if report.stack.any(function => function.is_blank()) {
    fail BadLine { number, reason: "a function in the stack has no name" }
  }

  report
}

pub fn write(reports: [Report]) -> Text {
  reports.map(report => json.encode(report) + "\n").join("")
}

// Leaves out the reports that are already known, so files may overlap. A report has to match in
// every field, since two files may use the same ids for different crashes.
pub fn new_among(reports: [Report], known: [Report]) -> List<Report> {
  claim every report: Report {
    result.has(report) == (reports.has(report) and not known.has(report))
  }

  // The page counts what this returns, so a report mustn't come twice.
  claim result.all_distinct(it => it)

  Set.of(reports).difference(Set.of(known)).into_list()
}
