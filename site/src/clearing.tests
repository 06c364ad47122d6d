// A yes clears the work that the question named, and no other.
import test_tabs { BrowserTab, css, open_tab }
import ./fixture {
  add_note, ask_to_clear, clear_and_confirm, click_verdict, open_with, stored_work,
}
import ./rules/helpers { aging_crashes }

with test_tabs

// Your reports have a verdict and a note, and the sample has a verdict.
fn open_with_work(showing: Str) -> BrowserTab {
  tab = open_with(aging_crashes())
  add_note(tab, "free", "Ask Priya")
  click_verdict(tab, "Culprit")
  tab.click("Sample app")
  click_verdict(tab, "Culprit")
  tab.click(showing)
  tab
}

fn work_on(tab: BrowserTab, source: Str) -> Text {
  tab.click(source)
  tab.texts(css(".ledger [role=tab]"))[1..].join(", ")
}

test "a yes clears nothing once another tab has switched to the other reports" {
  set_time_limit(2m)
  (asked, other) = each(("Sample app", "Your reports"), ("Your reports", "Sample app"))
  tab = open_with_work(asked)
  ask_to_clear(tab)
  open_tab("/").click(other)
  tab.click("Clear")
  expect tab.has_text(css(".toasts"), "Nothing was cleared")
  expect work_on(tab, "Your reports") == "Verdicts 1, Notes 1"
  expect work_on(tab, "Sample app") == "Verdicts 1, Notes 0"
}

test "the question says whose verdicts and notes it means" {
  (asked, words) = each(("Sample app", "the sample"), ("Your reports", "your reports"))
  tab = open_with_work(asked)
  ask_to_clear(tab)
  expect tab.has_text(css("dialog"), words)
}

test "a yes in the sample clears its verdict alone, and Undo brings it back" {
  tab = open_with_work("Sample app")
  clear_and_confirm(tab)
  expect work_on(tab, "Sample app") == "Verdicts 0, Notes 0"
  expect stored_work(tab).verdicts().count() == 1 and stored_work(tab).notes.size == 1
  tab.click("Undo")
  expect work_on(tab, "Sample app") == "Verdicts 1, Notes 0"
}
