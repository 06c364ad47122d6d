// A half-typed note belongs to the group that it was typed on, however the page leaves that group.
import random { Rng }
import test_tabs { BrowserTab, css, open_tab, wait }
import ./fixture {
  clear_work, click_verdict, crashes, drop_file, load_more, noted_bugs, open_title, open_with,
  press_shortcut, question, remove_reports, stored_work,
}
import ./rules/helpers { crash }
import ./rules/report_file
import ./rules/verdicts { signature_of, title_of }

with test_tabs

fn typing_on(title: Str) -> BrowserTab {
  tab = open_with(crashes())
  tab.click("Open {title}")
  tab.type("New note", "It loops")
  tab
}

test "if another tab's Undo takes their group apart, they follow its reports" {
  (tab, other) = (open_with(crashes()), open_tab("/"))
  click_verdict(other, "Bystander")
  expect question(tab) == "Is feed the culprit?"
  tab.type("New note", "It loops")
  other.click("Undo")
  expect noted_bugs(tab) == ["free", "feed"]
  tab.click("Open free")
  expect tab.has_text(css(".origin"), "Inherited from feed")
}

test "if Redo splits their group, they reach each part" {
  tab = open_with(crashes())
  click_verdict(tab, "Needs its caller")
  tab.click("Undo")
  tab.type("New note", "It loops")
  tab.click("Redo")
  expect noted_bugs(tab) == ["free ← chat", "free ← feed", "free ← photo"]
  expect tab.value("New note") == ""
}

test "they're cleared with the other notes, and Undo brings them back" {
  tab = open_with(crashes())
  click_verdict(tab, "Culprit")
  tab.type("New note", "It loops")
  clear_work(tab)
  expect tab.value("New note") == "" and noted_bugs(tab).is_empty()
  tab.click("Undo")
  expect noted_bugs(tab) == ["abort"]
}

test "when the reports are removed, they wait for their own group" {
  tab = typing_on("login")
  remove_reports(tab)
  drop_file(tab, "next.jsonl", report_file.write(crashes()[..9]))
  expect tab.value("New note") == ""
  click_verdict(tab, "Culprit")
  expect noted_bugs(tab).is_empty()
  load_more(tab, crashes())
  expect noted_bugs(tab) == ["login"]
}

test "if another tab splits their group, they reach each part" {
  tab = typing_on("free")
  click_verdict(open_tab("/"), "Bystander")
  expect noted_bugs(tab) == ["feed", "chat", "photo"] and tab.value("New note") == ""
}

test "if a split leaves one report behind in their group, they still reach the other parts" {
  tab = open_with(crashes() + [crash("jo", "4.9", "free")])
  tab.type("New note", "It loops")
  click_verdict(open_tab("/"), "Needs its caller")
  tab.press_in("New note", "enter")
  expect noted_bugs(tab) == ["free ← chat", "free ← feed", "free ← photo", "free"]
}

test "they reach the reports that joined their group while they were in the field" {
  (tab, other) = (
    open_with([crash("ann", "4.9", "free feed chat"), crash("bo", "4.9", "feed photo")]),
    open_tab("/"),
  )
  tab.type("New note", "It loops")
  other.click("Open free")
  click_verdict(other, "Bystander")
  expect question(tab) == "Is feed the culprit?" and tab.value("New note") == "It loops"
  click_verdict(other, "Bystander")
  expect noted_bugs(tab) == ["chat", "photo"]
}

test "if another tab switches to the sample, they stay out of it" {
  tab = typing_on("abort")
  open_tab("/").click("Sample app")
  expect noted_bugs(tab).is_empty() and tab.value("New note") == "" and tab.is_disabled("Undo")
  tab.click("Your reports")
  expect noted_bugs(tab) == ["abort"]
}

test "if another tab loads more reports, they stay on their group" {
  (tab, other) = (typing_on("login"), open_tab("/"))
  load_more(other, [crash("jo", "4.9", "free")])
  expect question(tab) == "Is free the culprit?" and tab.value("New note") == ""
  expect noted_bugs(tab) == ["login"]
}

test "if another tab removes the reports, they wait for their own group" {
  tab = typing_on("login")
  remove_reports(open_tab("/"))
  drop_file(tab, "again.jsonl", report_file.write(crashes()))
  expect noted_bugs(tab) == ["login"] and tab.value("New note") == ""
}

test "a reload adds them to their group" {
  tab = typing_on("login")
  tab.reload()
  expect noted_bugs(tab) == ["login"] and tab.value("New note") == ""
}

test "closing the tab adds them to their group" {
  typing_on("login").close()
  expect noted_bugs(open_tab("/")) == ["login"]
}

// The tests above name the ways that are known. This one mixes them, in two tabs at once.
type Move = answer | undo | redo | next | previous | reload | answer_elsewhere | undo_elsewhere

fn make_move(tab: BrowserTab, other: BrowserTab, edit rng: Rng) {
  verdict_key = "{1 + rng.below(3)}"
  match Move.all[rng.below(Move.all.size)] {
    :answer => press_shortcut(tab, verdict_key)
    :undo => {
      // Undo takes the words back, so it's Redo that has to put them on their group.
      is_typing = open_title(tab) is not none and tab.value("New note") != ""
      press_shortcut(tab, "ctrl+z")
      if is_typing { press_shortcut(tab, "ctrl+shift+z") }
    }
    :redo => press_shortcut(tab, "ctrl+shift+z")
    :next => press_shortcut(tab, "j")
    :previous => press_shortcut(tab, "k")
    :reload => tab.reload()
    :answer_elsewhere => press_shortcut(other, verdict_key)
    :undo_elsewhere => press_shortcut(other, "ctrl+z")
  }

  wait(1s)
}

test "after any move, the words are still in their group's field, or are a note on its reports" {
  set_time_limit(5m)

  // A stack of one function can stay behind when its group splits.
  all = crashes() + ["free", "abort", "feed", "chat"].map(stack => crash("jo", "4.9", stack))
  (tab, other) = (open_with(all), open_tab("/"))
  var rng = random.new(each(1, 2, 3)), words = "", filed = 0
  for number in 0..60 {
    title = open_title(tab)
    if title is not none and words.is_empty() and rng.chance(0.5) {
      words = "note {number}"
      tab.type("New note", words)
    }

    before = stored_work(tab).verdicts()
    reports = all.filter(it => title_of(signature_of(it.stack, before)) == title)
    make_move(tab, other, edit rng)
    if words.is_empty() { continue }

    work = stored_work(tab)
    notes = work.notes.filter(it => it.text == words)
    if open_title(tab) is not none and tab.value("New note") != "" {
      expect tab.value("New note") == words and open_title(tab) == title and notes.is_empty()
      expect reports.all(it => title_of(signature_of(it.stack, work.verdicts())) == title)
      continue
    }

    expect notes.size == 1 and title_of(notes[0].written_on) == title
    expect Set.of(notes[0].homes)
      == Set.of(reports.map(it => signature_of(it.stack, work.verdicts())))
    (words, filed) = ("", filed + 1)
  }

  expect filed >= 10
}
