// Whatever one Undo takes away, Redo straight after it brings back.
import test_tabs { open_tab }
import ./fixture {
  add_note, click_verdict, noted_bugs, open_title, open_with, shown_notes, stored_work,
  three_callers,
}

with test_tabs

test "Undo takes back the typing alone, and Redo makes it a note" {
  tab = open_with(three_callers())
  click_verdict(tab, "Bystander")
  add_note(tab, "photo", "Fixed in 4.11")
  tab.click("Open chat")
  tab.type("New note", "half")
  tab.click("Undo")
  expect stored_work(tab).notes.map(it => it.text) == ["Fixed in 4.11"]
  expect tab.value("New note") == "" and open_title(tab) == "chat" and noted_bugs(tab) == ["photo"]
  tab.click("Undo")
  expect stored_work(tab).notes.is_empty()
  tab.click("Redo")
  tab.click("Redo")
  expect open_title(tab) == "chat" and shown_notes(tab) == ["half"] and tab.is_disabled("Redo")
  tab.click("Open photo")
  expect shown_notes(tab) == ["Fixed in 4.11"]
}

test "words can be undone when nothing else can, but blanks can't" {
  tab = open_with(three_callers())
  expect tab.is_disabled("Undo")
  tab.type("New note", "  ")
  expect tab.is_disabled("Undo")
  tab.type("New note", "hm")
  expect tab.is_enabled("Undo")
  tab.click("Undo")
  expect tab.is_disabled("Undo")
  tab.reload()
  expect stored_work(tab).notes.is_empty() and tab.value("New note") == ""
}

test "typing that's undone takes the place of what could be redone" {
  tab = open_with(three_callers())
  click_verdict(tab, "Bystander")
  tab.click("Undo")
  tab.type("New note", "hm")
  tab.click("Undo")
  tab.click("Redo")
  expect open_title(tab) == "free" and shown_notes(tab) == ["hm"] and tab.is_disabled("Redo")
}

test "undoing the typing saves nothing, so another tab can still undo" {
  (tab, other) = (open_with(three_callers()), open_tab("/"))
  click_verdict(other, "Bystander")
  tab.type("New note", "hm")
  tab.click("Undo")
  expect other.is_enabled("Undo")
}

test "blanks in the field don't end Redo, even those that have no width" {
  tab = open_with(three_callers())
  click_verdict(tab, "Bystander")
  add_note(tab, "photo", "Fixed in 4.11")
  tab.click("Open chat")
  tab.type("New note", each("  ", "\u{200b}"))
  tab.click("Undo")
  tab.click("Redo")
  expect stored_work(tab).notes.map(it => it.text) == ["Fixed in 4.11"]
}
