import ./helpers { Crash, crash, reports_from, trunk_with }
import ./report { Report }

test "a ribbon is as thick as its share of the reports, and they leave the trunk side by side" {
  layout =
    lay_out(trunk_with(["feed", "feed", "feed", "chat"].map(stack => crash("ann", "4.9", stack))))
  expect layout.height == 88.0 + 40.0
  expect layout.nodes.map(it => (it.middle, it.thickness, it.source))
    == [(44.0, 84.0, 50.0), (108.0, 28.0, 106.0)]
}

test "callers that don't fit share a box, where an installation still counts once" {
  var reports = List<Report>()
  for number in 10..20 { reports.push(crash("ann", "4.{number}", "caller{number}")) }
  nodes = lay_out(trunk_with(reports)).nodes
  expect nodes.size == 7
  expect (nodes[6].caller, nodes[6].reports, nodes[6].installations) == (Caller.others(4), 4, 1)
  expect nodes[6].first_seen.name() == "4.16"
}

test "a shared box goes by its own callers' older reports, and not by a caller that's gone" {
  reports = List.filled_by(10, number => crash("ann", "5.0", "caller{number}"))
  older = [crash("bo", "4.9", "caller8"), crash("cy", "4.8", "gone")]
  shared = lay_out(Branch { function: none, reports, older }).nodes[6]
  expect (shared.caller, shared.reports, shared.installations) == (Caller.others(4), 4, 1)
  expect shared.first_seen.name() == "4.9"
}

test "the first column has every report, and no boxes overlap" (first: Crash, rest: List<Crash>) {
  layout = lay_out(trunk_with(reports_from([first] + rest)))
  expect layout.nodes.filter(it => it.column == 0).sum(it => it.reports) == 1 + rest.size
  var bottoms = [0.0; columns]
  for node in layout.nodes {
    expect node.middle - node.height / 2.0 > bottoms[node.column]
    bottoms[node.column] = node.middle + node.height / 2.0
    expect bottoms[node.column] < layout.height
  }
}
