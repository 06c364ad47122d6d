// A half-typed note belongs to the group that it was typed on, however the page leaves that group.
import test_tabs { BrowserTab, css, open_tab, role }
import ./fixture {
  click_verdict, crashes, drop_file, noted_bugs, open_with, pick_from_menu, question,
}
import ./rules/helpers { crash }
import ./rules/report_file

with test_tabs

fn typing_on(title: Str) -> BrowserTab {
  tab = open_with(crashes())
  tab.click("Open {title}")
  tab.type("New note", "It loops")
  tab
}

fn remove_reports(tab: BrowserTab) {
  pick_from_menu(tab, "Remove your reports…")
  tab.click("Remove")
}

test "Undo adds the words to the group that it leaves" {
  tab = open_with([
    crash("ann", "4.9", "free"), crash("bo", "4.9", "free"), crash("cy", "4.9", "login"),
  ])
  click_verdict(tab, "Culprit")
  tab.type("New note", "login loops")
  tab.click("Undo")
  expect question(tab) == "Is free the culprit?" and tab.value("New note") == ""
  click_verdict(tab, "Culprit")
  expect noted_bugs(tab) == ["login"]
  expect tab.texts(css(".group-notes .text")) == ["login loops"]
}

test "if Undo takes their group apart, they follow its reports" {
  tab = open_with(crashes())
  click_verdict(tab, "Bystander")
  expect question(tab) == "Is feed the culprit?"
  tab.type("New note", "It loops")
  tab.click("Undo")
  expect noted_bugs(tab) == ["free", "feed"]
  expect tab.has_text(css(".origin"), "Inherited from feed")
}

test "if Redo splits their group, they reach each part" {
  tab = open_with(crashes())
  click_verdict(tab, "Needs its caller")
  tab.click("Undo")
  tab.type("New note", "It loops")
  tab.click("Redo")
  expect noted_bugs(tab) == ["free ← chat", "free ← feed", "free ← photo"]
  expect tab.value("New note") == ""
}

test "an Undo that stays on their group leaves them in the field" {
  tab = typing_on("login")
  tab.click("Add note")
  tab.type("New note", "Ask Priya")
  tab.click("Undo")
  expect tab.value("New note") == "Ask Priya" and noted_bugs(tab).is_empty()
  expect tab.is_enabled("Redo")
}

test "they're cleared with the other notes, and Undo brings them back" {
  tab = open_with(crashes())
  click_verdict(tab, "Culprit")
  tab.type("New note", "It loops")
  pick_from_menu(tab, "Clear verdicts and notes")
  expect tab.value("New note") == "" and noted_bugs(tab).is_empty()
  tab.click("Undo")
  expect noted_bugs(tab) == ["abort"]
}

test "when the reports are removed, they wait for their own group" {
  tab = typing_on("login")
  remove_reports(tab)
  drop_file(tab, "next.jsonl", report_file.write(crashes()[..9]))
  expect tab.value("New note") == ""
  click_verdict(tab, "Culprit")
  expect noted_bugs(tab).is_empty()
  pick_from_menu(tab, "Load reports…")
  drop_file(tab, "rest.jsonl", report_file.write(crashes()))
  expect noted_bugs(tab) == ["login"]
}

test "if another tab splits their group, they reach each part" {
  tab = typing_on("free")
  click_verdict(open_tab("/"), "Bystander")
  expect noted_bugs(tab) == ["feed", "chat", "photo"] and tab.value("New note") == ""
}

test "if another tab switches to the sample, they stay out of it" {
  tab = typing_on("abort")
  open_tab("/").click("Sample app")
  expect noted_bugs(tab).is_empty() and tab.value("New note") == "" and tab.is_disabled("Undo")
  tab.click("Your reports")
  expect noted_bugs(tab) == ["abort"]
}

test "if another tab loads more reports, they stay on their group" {
  (tab, other) = (typing_on("login"), open_tab("/"))
  pick_from_menu(other, "Load reports…")
  drop_file(other, "more.jsonl", report_file.write([crash("jo", "4.9", "free")]))
  expect question(tab) == "Is free the culprit?" and tab.value("New note") == ""
  expect noted_bugs(tab) == ["login"]
}

test "if another tab removes the reports, they wait for their own group" {
  tab = typing_on("login")
  remove_reports(open_tab("/"))
  drop_file(tab, "again.jsonl", report_file.write(crashes()))
  expect noted_bugs(tab) == ["login"] and tab.value("New note") == ""
}
