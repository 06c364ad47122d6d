import test_tabs { BrowserTab, css, open_tab, role }
import ../fixture {
  click_verdict, crashes, load_more, noted_bugs, open_with, question, remove_reports, shown_notes,
}
import ../rules/helpers { crash }

with test_tabs

fn open_with_note() -> BrowserTab {
  tab = open_with(crashes())
  tab.type("New note", "  Only on tablets ")
  tab.click("Add note")
  tab
}

test "a note on a split group shows on each successor, and says where it came from" {
  tab = open_with_note()
  expect shown_notes(tab) == ["Only on tablets"] and tab.value("New note") == ""
  expect not tab.has_text(css(".origin"), "Inherited from")
  click_verdict(tab, "Bystander")
  tab.reload()
  expect noted_bugs(tab) == ["feed", "chat", "photo"]
  tab.click("Open photo")
  expect shown_notes(tab) == ["Only on tablets"]
  expect tab.has_text(css(".origin"), "Inherited from free")
  tab.click("Open login")
  expect shown_notes(tab).is_empty()
}

test "a note reaches a successor whose first report is loaded after the split" {
  tab = open_with_note()
  click_verdict(tab, "Needs its caller")
  load_more(tab, [crash("jo", "5.0", "free poll main"), crash("kit", "5.0", "poll main")])
  expect noted_bugs(tab) == ["free ← chat", "free ← feed", "free ← poll", "free ← photo"]
}

test "a note finds its reports again, though their group split while they were removed" {
  tab = open_with_note()
  remove_reports(tab)
  load_more(tab, [crash("jo", "5.0", "abort free poll")])
  tab.click(css(".face", showing: "free"))
  tab.click(role(:menuitemradio, "Bystander"))
  load_more(tab, crashes())
  expect noted_bugs(tab) == ["feed", "chat", "photo"]
}

test "the list of notes leads to the groups that a note has reached" {
  tab = open_with_note()
  click_verdict(tab, "Bystander")
  tab.click(role(:tab, "Notes 1"))
  expect tab.texts(css(".homes button")) == ["feed", "chat", "photo"]
  tab.click("Go to photo")
  expect question(tab) == "Is photo the culprit?"
}

test "a half-written note stays with the group that it was typed on" {
  tab = open_with(crashes())
  tab.type("New note", "Ask Priya")
  tab.click("Open login")
  tab.type("New note", "A crash loop")
  click_verdict(tab, "Needs its caller")
  expect noted_bugs(tab) == ["free", "login ← main"]
  expect shown_notes(tab) == ["Ask Priya"] and tab.value("New note") == ""
  tab.type("New note", "And Sam")
  tab.click("Sample app")
  expect shown_notes(tab).is_empty()
  tab.click("Your reports")
  expect shown_notes(tab) == ["And Sam", "Ask Priya"]
}

test "Enter adds a note once, and never a blank one" {
  tab = open_with(crashes())
  tab.type("New note", "Ask Priya")
  tab.press("enter")
  tab.press("enter")
  tab.type("New note", "   ")
  tab.press("enter")
  expect shown_notes(tab) == ["Ask Priya"] and tab.is_disabled("Add note")
}

test "a deleted note comes back with Undo" {
  tab = open_with_note()
  tab.click("Delete the note “Only on tablets”")
  expect shown_notes(tab).is_empty()
  tab.click("Undo")
  expect shown_notes(tab) == ["Only on tablets"]
}

test "another tab's verdict doesn't take away the group that a note is being typed on" {
  first = open_with(crashes())
  first.type("New note", "Ask Priya")
  click_verdict(open_tab("/"), "Culprit")
  first.click("Add note")
  expect noted_bugs(first) == ["free"]
}

test "a double click doesn't also delete the note that moves under the pointer" {
  tab = open_with_note()
  tab.type("New note", "Ask Priya")
  tab.press("enter")
  tab.click(role(:tab, "Notes 2"))
  tab.double_click(css(".all-notes [aria-label='Delete the note “Ask Priya”']"))
  expect shown_notes(tab) == ["Only on tablets"]
}
