// Whatever one Undo takes away, Redo straight after it brings back.
import random { Rng }
import test_tabs { BrowserTab, open_tab, wait }
import ./fixture {
  add_note, bug_rows, click_verdict, crashes, noted_bugs, open_title, open_with, press_shortcut,
  question, shown_notes, stored_work, three_callers,
}
import ./rules/verdicts { title_of }

with test_tabs

test "Undo goes back to the group that was open, and Redo goes forward" {
  tab = open_with(crashes())
  before = bug_rows(tab)
  tab.click("Open login")
  click_verdict(tab, "Bystander")
  tab.click("Undo")
  expect bug_rows(tab) == before and question(tab) == "Is login the culprit?"
  expect tab.is_disabled("Undo")
  tab.click("Redo")
  expect bug_rows(tab).last() == "4 main 1 7 4.9"
}

test "Undo takes back the typing alone, and Redo makes it a note" {
  tab = open_with(three_callers())
  click_verdict(tab, "Bystander")
  add_note(tab, "photo", "Fixed in 4.11")
  tab.click("Open chat")
  tab.type("New note", "half")
  tab.click("Undo")
  expect stored_work(tab).notes.map(it => it.text) == ["Fixed in 4.11"]
  expect tab.value("New note") == "" and open_title(tab) == "chat" and noted_bugs(tab) == ["photo"]
  tab.click("Undo")
  expect stored_work(tab).notes.is_empty()
  tab.click("Redo")
  tab.click("Redo")
  expect open_title(tab) == "chat" and shown_notes(tab) == ["half"] and tab.is_disabled("Redo")
  tab.click("Open photo")
  expect shown_notes(tab) == ["Fixed in 4.11"]
}

test "words can be undone when nothing else can, but blanks can't" {
  tab = open_with(three_callers())
  expect tab.is_disabled("Undo")
  tab.type("New note", "  ")
  expect tab.is_disabled("Undo")
  tab.type("New note", "hm")
  expect tab.is_enabled("Undo")
  tab.click("Undo")
  expect tab.is_disabled("Undo")
  tab.reload()
  expect stored_work(tab).notes.is_empty() and tab.value("New note") == ""
}

test "typing that's undone takes the place of what could be redone" {
  tab = open_with(three_callers())
  click_verdict(tab, "Bystander")
  tab.click("Undo")
  tab.type("New note", "hm")
  tab.click("Undo")
  tab.click("Redo")
  expect open_title(tab) == "free" and shown_notes(tab) == ["hm"] and tab.is_disabled("Redo")
}

test "undoing the typing saves nothing, so another tab can still undo" {
  (tab, other) = (open_with(three_callers()), open_tab("/"))
  click_verdict(other, "Bystander")
  tab.type("New note", "hm")
  tab.click("Undo")
  expect other.is_enabled("Undo")
}

test "blanks in the field don't end Redo, even those that have no width" {
  tab = open_with(three_callers())
  click_verdict(tab, "Bystander")
  add_note(tab, "photo", "Fixed in 4.11")
  tab.click("Open chat")
  tab.type("New note", each("  ", "\u{200b}"))
  tab.click("Undo")
  tab.click("Redo")
  expect stored_work(tab).notes.map(it => it.text) == ["Fixed in 4.11"]
}

type Move = answer | next | previous | add_note | delete_note | undo | redo

fn make_move(tab: BrowserTab, number: Int, edit rng: Rng) {
  match Move.all[rng.below(Move.all.size)] {
    :answer => press_shortcut(tab, "{1 + rng.below(3)}")
    :next => press_shortcut(tab, "j")
    :previous => press_shortcut(tab, "k")
    :add_note => add_note(tab, open_title(tab) else return, "note {number}")
    :delete_note => tab.click("Delete the note “{shown_notes(tab).first() else return}”")
    :undo => press_shortcut(tab, "ctrl+z")
    :redo => press_shortcut(tab, "ctrl+shift+z")
  }
}

test "after any moves, and whatever is in the field, Redo brings back all that Undo took" {
  set_time_limit(5m)
  tab = open_with(crashes())
  var rng = random.new(each(1, 2, 3)), times_typed = 0
  for number in 0..30 {
    make_move(tab, number, edit rng)
    wait(1s)
    (title, before, words) = (open_title(tab), stored_work(tab), "words {number}")
    typed = if title is none { "" } else { ["", " \u{200b}", words, " {words} "][rng.below(4)] }
    if not typed.is_empty() { tab.type("New note", typed) }
    if typed.is_blank() and tab.is_disabled("Undo") { continue }

    press_shortcut(tab, "ctrl+z")
    if not typed.is_blank() {
      expect tab.value("New note") == "" and open_title(tab) == title and stored_work(tab) == before
    }

    press_shortcut(tab, "ctrl+shift+z")
    after = stored_work(tab)
    expect open_title(tab) == title and after.verdicts() == before.verdicts()
    expect after.notes.starts_with(before.notes)
    added = after.notes[before.notes.size..]
    if typed.is_blank() {
      expect added.is_empty()
    } else {
      expect added.size == 1 and title_of(added[0].written_on) == title
      expect added[0].text == words and shown_notes(tab).first() == words
      times_typed += 1
    }
  }

  expect times_typed >= 8
}
