// Adding and deleting a note.
import test_tabs { css, role }
import ../fixture { crashes, open_with, open_with_note, shown_notes }

with test_tabs

test "Enter adds a note once, and never a blank one" {
  tab = open_with(crashes())
  tab.type("New note", "Ask Priya")
  tab.press("enter")
  tab.press("enter")
  tab.type("New note", "   ")
  tab.press("enter")
  expect shown_notes(tab) == ["Ask Priya"] and tab.is_disabled("Add note")
}

test "a deleted note comes back with Undo" {
  tab = open_with_note()
  tab.click("Delete the note “Only on tablets”")
  expect shown_notes(tab).is_empty()
  tab.click("Undo")
  expect shown_notes(tab) == ["Only on tablets"]
}

test "a double click doesn't also delete the note that moves under the pointer" {
  tab = open_with_note()
  tab.type("New note", "Ask Priya")
  tab.press("enter")
  tab.click(role(:tab, "Notes 2"))
  tab.double_click(css(".all-notes [aria-label='Delete the note “Ask Priya”']"))
  expect shown_notes(tab) == ["Only on tablets"]
}
