import ./helpers { crash, judged, library_crashes, names }
import ./verdicts { title_of }

test "each move is listed once, and only the reports that change their group are counted" {
  (reports, after) = (library_crashes() + library_crashes(), judged(bystanders: "sys.list.*"))
  moves = moves_between(reports, judged(), after)
  expect moves.map(it => "{title_of(it.from)} to {title_of(it.to)}") == [
    "sys.free to sys.free", "sys.abort to sys.abort", "sys.list.at to app.chat",
    "sys.list.at to app.photo", "system to system",
  ]
  expect count_regrouped(reports, judged(), after) == 4
}

test "a group has lost reports even if some stay behind, but not if others only join it" {
  reports = ["free", "free feed", "feed"].map(stack => crash("ann", "1.0", stack))
  expect has_lost_reports(names("free"), reports, judged(), judged(with_callers: "free"))
  expect not has_lost_reports(names("feed"), reports, judged(), judged(bystanders: "free"))
}
