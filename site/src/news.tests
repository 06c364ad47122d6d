import test_tabs
import ./fixture {
  add_note, clear_and_confirm, click_verdict, judge_family, news_line, open_with, withdraw,
}
import ./rules/helpers { aging_crashes }

with test_tabs

test "the news says what each change did" {
  tab = open_with(aging_crashes())
  add_note(tab, "free", "Ask Priya")
  expect news_line(tab) == "The note was added to free."
  click_verdict(tab, "Needs its caller")
  expect news_line(tab) == "free needs its caller. 5 reports regrouped."
  tab.click("Undo")
  expect news_line(tab) == "The last change was undone."
  tab.click("Redo")
  expect news_line(tab) == "The change was made again."
  withdraw(tab, "free")
  expect news_line(tab) == "free is in doubt again. 5 reports regrouped."
  tab.click("Delete the note “Ask Priya”")
  expect news_line(tab) == "The note was deleted from every group. Undo brings it back."
  judge_family(tab, "f", "Bystander")
  withdraw(tab, "Family f")
  expect news_line(tab) == "The family “f” no longer has a verdict. 5 reports regrouped."
}

test "it tells of typing that's undone, and of clearing" {
  tab = open_with(aging_crashes())
  click_verdict(tab, "Culprit")
  tab.type("New note", "half")
  tab.click("Undo")
  expect news_line(tab) == "Your typing was undone. Redo brings it back as a note."
  clear_and_confirm(tab)
  expect news_line(tab) == "Every verdict and note was cleared. Undo brings them back."
}
