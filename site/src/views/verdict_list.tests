import test_tabs { css, role }
import ../fixture { bug_rows, click_verdict, crashes, open_with, question }

with test_tabs

test "a verdict can be changed, and withdrawing it brings the old groups back" {
  tab = open_with(crashes())
  before = bug_rows(tab)
  click_verdict(tab, "Bystander")
  tab.click(role(:tab, "Verdicts 1"))
  tab.click("free: Bystander")
  tab.click(role(:menuitemradio, "Culprit"))
  expect tab.texts(css(".rulings tbody tr")) == ["free Culprit"]
  expect question(tab) == "Is abort the culprit?"

  tab.click("free: Culprit")
  tab.click(role(:menuitemradio, "No verdict"))
  expect tab.is_visible("Nothing has been judged yet.")
  tab.click(role(:tab, "Bugs 4"))
  expect bug_rows(tab) == before and question(tab) == "Is free the culprit?"
}
