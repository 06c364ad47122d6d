import test_tabs { css, role }
import ./fixture { bug_rows, crashes, open_with, question }
import ./rules/helpers { crash }

with test_tabs

test "the number keys give the three verdicts, and Undo has its usual key" {
  tab = open_with(crashes())
  for key in ["3", "2", "1"] { tab.press(key) }
  tab.click(role(:tab, "Verdicts 3"))
  expect tab.texts(css(".rulings tbody tr"))
    == ["abort Bystander", "feed Culprit", "free Needs its caller"]
  tab.press("ctrl+z")
  expect question(tab) == "Is feed the culprit?"
}

test "a key that's held down gives one verdict" {
  tab = open_with(crashes())
  tab.key_down("1")
  tab.key_repeat("1")
  tab.key_up("1")
  expect question(tab) == "Is abort the culprit?"
}

test "j and k go through the list, and stop at its ends" {
  tab = open_with(crashes())
  for key in ["k", "j", "j", "j", "j", "k"] { tab.press(key) }
  expect question(tab) == "Is feed the culprit?"
}

test "with nothing to ask, a number gives no verdict, and j and k begin at the list's ends" {
  tab = open_with([crash("ann", "4.9", ""), crash("bo", "4.9", "free")])
  for key in ["1", "2", "j", "2"] { tab.press(key) }
  expect question(tab) == "Only bystanders were running."
  tab.click("Back to the queue")
  tab.press_in("Your reports", "k")
  expect question(tab) == "free is the culprit." and tab.is_visible(role(:tab, "Verdicts 1"))
}

test "keys that are meant for a note, a menu or the help give no verdict" {
  tab = open_with(crashes())
  for key in ["n", "2"] { tab.press(key) }
  expect tab.value("New note") == "2"
  tab.click(css(".face", showing: "chat"))
  for key in ["2", "escape", "?", "2"] { tab.press(key) }
  tab.click("Got it")
  expect bug_rows(tab)[0] == "1 free 4 6 4.9"
}

test "the help explains families, and lists their key" {
  tab = open_with(crashes())
  tab.press("?")
  expect tab.has_text(css(".help .families"), "A family is every function whose name begins with")
  expect tab.has_text(css(".shortcuts"), "Judge a family")
}

test "the help explains Count from" {
  tab = open_with(crashes())
  tab.press("?")
  expect tab.has_text(css(".help .counting"), "Count from, at the top, leaves out the reports")
}
