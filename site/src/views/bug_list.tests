import test_tabs
import ../fixture { bug_rows, crashes, open_with }

with test_tabs

test "the list can be searched, and sorted with 4.9 before 4.10" {
  tab = open_with(crashes())
  tab.click("Since")
  expect bug_rows(tab)
    == ["1 free 4 6 4.9", "4 login 1 7 4.9", "2 abort 2 2 4.10", "3 feed 1 1 5.0"]
  tab.type("Find a function", "log")
  expect bug_rows(tab) == ["4 login 1 7 4.9"]
}
