// A draft is a half-typed note. It belongs to the group that it was typed on, however the page
// leaves that group.
import random { Rng }
import test_tabs { BrowserTab, css, open_tab, role, wait }
import ../fixture {
  choose, clear_and_confirm, click_verdict, count_from, crashes, download, drop_file, judge_family,
  load_more, noted_bugs, open_title, open_with, pick_from_menu, press_shortcut, question,
  remove_reports, shown_notes, stored_work,
}
import ../rules/helpers { aging_crashes, crash, library_crashes }
import ../rules/report_file
import ../rules/verdicts { signature_of, title_of }

with test_tabs

fn typing_on(title: Str) -> BrowserTab {
  tab = open_with(crashes())
  tab.click("Open {title}")
  tab.type("New note", "It loops")
  tab
}

test "a draft is added to its own group when the page leaves that" {
  tab = open_with(crashes())
  tab.type("New note", "Ask Priya")
  tab.click("Open login")
  tab.type("New note", "A crash loop")
  click_verdict(tab, "Needs its caller")
  expect noted_bugs(tab) == ["free", "login ← main"]
  expect shown_notes(tab) == ["Ask Priya"] and tab.value("New note") == ""
  tab.type("New note", "And Sam")
  tab.click("Sample app")
  expect shown_notes(tab).is_empty()
  tab.click("Your reports")
  expect shown_notes(tab) == ["And Sam", "Ask Priya"]
}

test "another tab's verdict doesn't take away a draft's group" {
  first = open_with(crashes())
  first.type("New note", "Ask Priya")
  click_verdict(open_tab("/"), "Culprit")
  first.click("Add note")
  expect noted_bugs(first) == ["free"]
}

test "if another tab's Undo takes a draft's group apart, the draft follows its reports" {
  (tab, other) = (open_with(crashes()), open_tab("/"))
  click_verdict(other, "Bystander")
  expect question(tab) == "Is feed the culprit?"
  tab.type("New note", "It loops")
  other.click("Undo")
  expect noted_bugs(tab) == ["free", "feed"]
  tab.click("Open free")
  expect tab.has_text(css(".origin"), "Inherited from feed")
}

test "if Redo splits a draft's group, the draft reaches each part" {
  tab = open_with(crashes())
  click_verdict(tab, "Needs its caller")
  tab.click("Undo")
  tab.type("New note", "It loops")
  tab.click("Redo")
  expect noted_bugs(tab) == ["free ← chat", "free ← feed", "free ← photo"]
  expect tab.value("New note") == ""
}

test "a draft is added before a family's verdict, and follows its reports" {
  tab = open_with(library_crashes())
  tab.type("New note", "Heap damage")
  tab.click("Judge a family…")
  choose(tab, "Bystander")
  expect download(tab) == """
    1. app.chat (in doubt)
       2 installations, 2 reports, first seen in 1.0
       Note (from sys.free): Heap damage

    2. app.feed (in doubt)
       2 installations, 2 reports, first seen in 1.0
       Note (from sys.free): Heap damage

    3. Only bystanders (nobody to blame)
       1 installation, 1 report, first seen in 1.0
       Note (from sys.free): Heap damage

    4. app.photo (in doubt)
       1 installation, 1 report, first seen in 1.0

    5. system (in doubt)
       1 installation, 1 report, first seen in 1.0

    """
  tab.click("Undo")
  expect tab.is_visible(role(:tab, "Verdicts 0")) and noted_bugs(tab) == ["sys.free"]
  expect stored_work(tab).notes.map(it => it.homes) == [[["sys.free"]]]
}

test "a draft is cleared with the other notes, and Undo brings it back" {
  tab = open_with(crashes())
  click_verdict(tab, "Culprit")
  tab.type("New note", "It loops")
  clear_and_confirm(tab)
  expect tab.value("New note") == "" and noted_bugs(tab).is_empty()
  tab.click("Undo")
  expect noted_bugs(tab) == ["abort"]
}

test "when the reports are removed, a draft waits for its own group" {
  tab = typing_on("login")
  remove_reports(tab)
  drop_file(tab, "next.jsonl", report_file.write(crashes()[..9]))
  expect tab.value("New note") == ""
  click_verdict(tab, "Culprit")
  expect noted_bugs(tab).is_empty()
  load_more(tab, crashes())
  expect noted_bugs(tab) == ["login"]
}

test "if another tab splits a draft's group, the draft reaches each part" {
  tab = typing_on("free")
  click_verdict(open_tab("/"), "Bystander")
  expect noted_bugs(tab) == ["feed", "chat", "photo"] and tab.value("New note") == ""
}

test "if another tab's family splits a draft's group, the draft reaches each part" {
  tab = open_with(library_crashes())
  tab.click("Open sys.list.at")
  tab.type("New note", "Off by one")
  judge_family(open_tab("/"), "sys.", "Bystander")
  expect noted_bugs(tab) == ["app.chat", "app.photo"] and tab.value("New note") == ""
}

test "if a split leaves one report behind in its group, a draft still reaches the other parts" {
  tab = open_with(crashes() + [crash("jo", "4.9", "free")])
  tab.type("New note", "It loops")
  click_verdict(open_tab("/"), "Needs its caller")
  tab.press_in("New note", "enter")
  expect noted_bugs(tab) == ["free ← chat", "free ← feed", "free ← photo", "free"]
}

test "a draft reaches the reports that joined its group while it was in the field" {
  (tab, other) = (
    open_with([crash("ann", "4.9", "free feed chat"), crash("bo", "4.9", "feed photo")]),
    open_tab("/"),
  )
  tab.type("New note", "It loops")
  other.click("Open free")
  click_verdict(other, "Bystander")
  expect question(tab) == "Is feed the culprit?" and tab.value("New note") == "It loops"
  click_verdict(other, "Bystander")
  expect noted_bugs(tab) == ["chat", "photo"]
}

test "if another tab switches to the sample, a draft stays out of that" {
  tab = typing_on("abort")
  open_tab("/").click("Sample app")
  expect noted_bugs(tab).is_empty() and tab.value("New note") == "" and tab.is_disabled("Undo")
  tab.click("Your reports")
  expect noted_bugs(tab) == ["abort"]
}

test "if another tab loads more reports, a draft stays on its group" {
  (tab, other) = (typing_on("login"), open_tab("/"))
  load_more(other, [crash("jo", "4.9", "free")])
  expect question(tab) == "Is free the culprit?" and tab.value("New note") == ""
  expect noted_bugs(tab) == ["login"]
}

test "if another tab removes the reports, a draft waits for its own group" {
  tab = typing_on("login")
  remove_reports(open_tab("/"))
  drop_file(tab, "again.jsonl", report_file.write(crashes()))
  expect noted_bugs(tab) == ["login"] and tab.value("New note") == ""
}

test "a draft is added to its group, if choosing a release in any tab takes that away" {
  (tab, other) = (open_with(aging_crashes()), open_tab("/"))
  click_verdict(tab, "Bystander")
  tab.type("New note", "Fixed")
  count_from(if each(true, false) { tab } else { other }, "4.10")
  expect open_title(tab) == "login" and tab.value("New note") == "" and noted_bugs(tab).is_empty()
  count_from(tab, "All releases")
  expect noted_bugs(tab) == ["feed"] and shown_notes(tab) == ["Fixed"]
}

test "a draft is added if a chosen release brings up another group, and Undo goes back to its own" {
  tab = open_with(aging_crashes())
  tab.type("New note", "Heap damage")
  count_from(tab, "4.10")
  expect open_title(tab) == "login" and noted_bugs(tab) == ["free"]
  tab.click("Undo")
  expect open_title(tab) == "free" and stored_work(tab).notes.is_empty() and tab.is_disabled("Undo")
}

test "a draft stays in its field if a chosen release brings up its group, so Redo doesn't end" {
  tab = open_with(aging_crashes())
  click_verdict(tab, "Culprit")
  tab.click("Undo")
  tab.click("Open login")
  tab.type("New note", "It loops")
  count_from(tab, "4.10")
  expect open_title(tab) == "login" and tab.value("New note") == "It loops"
  expect stored_work(tab).notes.is_empty() and tab.is_enabled("Redo")
}

test "a draft is added as the dialog for loading opens, and not as the help does" {
  tab = typing_on("login")
  tab.click("How it works")
  tab.click("Got it")
  expect noted_bugs(tab).is_empty() and tab.value("New note") == "It loops"
  pick_from_menu(tab, "Load reports…")
  expect stored_work(tab).notes.map(it => it.written_on) == [["login"]]
}

test "a draft stays in its field if its own group is opened again, but not on a return to the queue" {
  tab = typing_on("login")
  tab.click("Open login")
  expect noted_bugs(tab).is_empty() and tab.value("New note") == "It loops"
  tab.click("Back to the queue")
  expect noted_bugs(tab) == ["login"] and tab.value("New note") == ""
  tab.click("Undo")
  expect open_title(tab) == "login" and noted_bugs(tab).is_empty()
}

test "a reload adds a draft to its group" {
  tab = typing_on("login")
  tab.reload()
  expect noted_bugs(tab) == ["login"] and tab.value("New note") == ""
}

test "closing the tab adds a draft to its group" {
  typing_on("login").close()
  expect noted_bugs(open_tab("/")) == ["login"]
}

// The tests above name the ways that are known. This one mixes them, in two tabs at once.
type Move = answer | undo | redo | next | previous | reload | answer_elsewhere | undo_elsewhere

fn make_move(tab: BrowserTab, other: BrowserTab, edit rng: Rng) {
  verdict_key = "{1 + rng.below(3)}"
  match Move.all[rng.below(Move.all.size)] {
    :answer => press_shortcut(tab, verdict_key)
    :undo => {
      // Undo takes the words back, so it's Redo that has to put them on their group.
      is_typing = open_title(tab) is not none and tab.value("New note") != ""
      press_shortcut(tab, "ctrl+z")
      if is_typing { press_shortcut(tab, "ctrl+shift+z") }
    }
    :redo => press_shortcut(tab, "ctrl+shift+z")
    :next => press_shortcut(tab, "j")
    :previous => press_shortcut(tab, "k")
    :reload => tab.reload()
    :answer_elsewhere => press_shortcut(other, verdict_key)
    :undo_elsewhere => press_shortcut(other, "ctrl+z")
  }

  wait(1s)
}

test "after any move, a draft is still in its group's field, or is a note on that group's reports" {
  set_time_limit(5m)

  // A stack of one function can stay behind when its group splits.
  all = crashes() + ["free", "abort", "feed", "chat"].map(stack => crash("jo", "4.9", stack))
  (tab, other) = (open_with(all), open_tab("/"))
  var rng = random.new(each(1, 2, 3)), words = "", filed = 0
  for number in 0..60 {
    title = open_title(tab)
    if title is not none and words.is_empty() and rng.chance(0.5) {
      words = "note {number}"
      tab.type("New note", words)
    }

    before = stored_work(tab).verdicts()
    reports = all.filter(it => title_of(signature_of(it.stack, before)) == title)
    make_move(tab, other, edit rng)
    if words.is_empty() { continue }

    work = stored_work(tab)
    notes = work.notes.filter(it => it.text == words)
    if open_title(tab) is not none and tab.value("New note") != "" {
      expect tab.value("New note") == words and open_title(tab) == title and notes.is_empty()
      expect reports.all(it => title_of(signature_of(it.stack, work.verdicts())) == title)
      continue
    }

    expect notes.size == 1 and title_of(notes[0].written_on) == title
    expect Set.of(notes[0].homes)
      == Set.of(reports.map(it => signature_of(it.stack, work.verdicts())))
    (words, filed) = ("", filed + 1)
  }

  expect filed >= 10
}
