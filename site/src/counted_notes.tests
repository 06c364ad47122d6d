// Notes go by all the loaded reports, so choosing a release never moves or loses one.
import test_tabs { open_tab }
import ./fixture {
  add_note, click_verdict, count_from, noted_bugs, open_title, open_with, shown_notes, stored_work,
  whereabouts,
}
import ./rules/helpers { aging_crashes }

with test_tabs

test "a note follows the reports that aren't counted, though only listed groups are named" {
  tab = open_with(aging_crashes())
  count_from(tab, "4.10")
  add_note(tab, "free", "Heap damage")
  click_verdict(tab, "Bystander")
  expect noted_bugs(tab) == ["chat"] and whereabouts(tab) == ["Now on chat"]
  count_from(tab, "All releases")
  expect noted_bugs(tab) == ["feed", "chat"] and whereabouts(tab) == ["Now on feed chat"]
}

test "a note on a group that isn't listed is still under Notes" {
  tab = open_with(aging_crashes())
  click_verdict(tab, "Bystander")
  add_note(tab, "feed", "Fixed")
  count_from(tab, "4.10")
  expect noted_bugs(tab).is_empty()
  expect whereabouts(tab) == ["None of its reports is from 4.10 or later."]
}

test "a half-typed note is added to its group, if a choice in any tab takes that away" {
  (tab, other) = (open_with(aging_crashes()), open_tab("/"))
  click_verdict(tab, "Bystander")
  tab.type("New note", "Fixed")
  count_from(if each(true, false) { tab } else { other }, "4.10")
  expect open_title(tab) == "login" and tab.value("New note") == "" and noted_bugs(tab).is_empty()
  count_from(tab, "All releases")
  expect noted_bugs(tab) == ["feed"] and shown_notes(tab) == ["Fixed"]
}

test "it's added if the queue asks about another group, and Undo goes back to its own" {
  tab = open_with(aging_crashes())
  tab.type("New note", "Heap damage")
  count_from(tab, "4.10")
  expect open_title(tab) == "login" and noted_bugs(tab) == ["free"]
  tab.click("Undo")
  expect open_title(tab) == "free" and stored_work(tab).notes.is_empty() and tab.is_disabled("Undo")
}

test "it stays in its field if the queue asks about its group, so Redo doesn't end" {
  tab = open_with(aging_crashes())
  click_verdict(tab, "Culprit")
  tab.click("Undo")
  tab.click("Open login")
  tab.type("New note", "It loops")
  count_from(tab, "4.10")
  expect open_title(tab) == "login" and tab.value("New note") == "It loops"
  expect stored_work(tab).notes.is_empty() and tab.is_enabled("Redo")
}
