import ./helpers { crash, judged }

test "the smallest successors share a part, and the parts still hold every report" {
  var reports = List.filled(5, crash("ann", "4.9", "free feed"))
  for number in 0..9 { reports.push(crash("bo", "4.9", "free caller{number}")) }
  all = group(reports, judged())
  expect forecast(all[0], all, judged(), :bystander)
    == Forecast { parts: [5, 1, 1, 1, 1, 1, 4], summary: "Splits 10 ways" }
}
