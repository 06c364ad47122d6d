import test_tabs { css }
import ../fixture { bug_rows, click_verdict, crashes, download, open_with }
import ../rules/helpers { crash }

with test_tabs

test "the list can be searched, and sorted with 4.9 before 4.10" {
  tab = open_with(crashes())
  tab.click("Since")
  expect bug_rows(tab)
    == ["1 free 4 6 4.9", "4 login 1 7 4.9", "2 abort 2 2 4.10", "3 feed 1 1 5.0"]
  tab.type("Find a function", "log")
  expect bug_rows(tab) == ["4 login 1 7 4.9"]
}

test "the downloaded list has the ranks, the figures and the notes" {
  tab = open_with(crashes()[..8])
  click_verdict(tab, "Culprit")
  tab.type("New note", "Ask Priya")
  expect download(tab) == """
    1. free (settled)
       4 installations, 6 reports, first seen in 4.9

    2. abort (in doubt)
       2 installations, 2 reports, first seen in 4.10
       Note: Ask Priya

    """
}

test "a long list comes in pages, whose buttons stay clear of the notes" {
  tab = open_with(List.filled_by(200, at => crash("ann", "4.9", "function{at}")))
  expect bug_rows(tab).size == 25
  notes = tab.bounding_box(css(".group-notes"))
  expect tab.bounding_boxes(css(".pages button")).all(button => not button.overlaps(notes))
}
