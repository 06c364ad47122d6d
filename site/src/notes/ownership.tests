// A note is only marked and downloaded with the groups whose own it is. Others fold it away.
import random
import test_tabs { BrowserTab, css, wait }
import ../fixture {
  add_note, click_verdict, download, load_more, noted_bugs, open_with, press_shortcut,
  remove_reports, shown_notes, stored_work, three_callers, whereabouts, withdraw,
}
import ../rules/groups { Group, group }
import ../rules/helpers { crash, draw_reports }
import ../rules/report { Report }
import ../rules/triage { Note }
import ../rules/verdicts { Verdicts, signature_of, title_of }

with test_tabs

fn downloaded_notes(tab: BrowserTab) -> List<Text> {
  download(tab).lines().filter(line => line.starts_with("   Note")).map(line => Text(line.trim()))
}

fn fold_label(tab: BrowserTab) -> Text? { tab.texts(css(".fold")).first() }

fn open_merged() -> BrowserTab {
  tab = open_with(three_callers())
  click_verdict(tab, "Bystander")
  add_note(tab, "photo", "Fixed in 4.11")
  add_note(tab, "chat", "Server side")
  withdraw(tab, "free")
  tab
}

fn open_split_again() -> BrowserTab {
  tab = open_merged()
  click_verdict(tab, "Bystander")
  tab
}

test "a merged group owns the notes of its parts, and the download says where they're from" {
  tab = open_merged()
  expect shown_notes(tab) == ["Server side", "Fixed in 4.11"] and fold_label(tab) is none
  expect downloaded_notes(tab)
    == ["Note (from photo): Fixed in 4.11", "Note (from chat): Server side"]
}

test "when it splits again, each note is marked, downloaded and listed with its own part alone" {
  tab = open_split_again()
  if each(false, true) { tab.reload() }
  expect noted_bugs(tab) == ["chat", "photo"]
  expect whereabouts(tab) == ["Now on chat", "Now on photo"]
  expect download(tab) == """
    1. chat (in doubt)
       1 installation, 1 report, first seen in 1.0
       Note: Server side

    2. feed (in doubt)
       1 installation, 1 report, first seen in 1.0

    3. photo (in doubt)
       1 installation, 1 report, first seen in 1.0
       Note: Fixed in 4.11

    """
}

test "the other parts fold those notes away, and can still show where each was written" {
  tab = open_split_again()
  if each(false, true) { tab.reload() }
  tab.click("Open feed")
  expect shown_notes(tab).is_empty() and fold_label(tab) == "2 notes from other groups"
  tab.click("2 notes from other groups")
  expect shown_notes(tab) == ["Server side", "Fixed in 4.11"]
  expect tab.texts(css(".origin .group-name")) == ["chat", "photo"]
  tab.click("Open photo")
  expect shown_notes(tab) == ["Fixed in 4.11"] and fold_label(tab) == "1 note from other groups"
}

test "the fold works by keyboard, and is closed however a group is opened" {
  tab = open_split_again()
  tab.press_in(css(".fold"), "enter")
  expect shown_notes(tab) == ["Server side", "Fixed in 4.11"]
  expect tab.attribute(css(".fold"), "aria-expanded") == "true"
  tab.press("space")
  expect shown_notes(tab) == ["Server side"]
  tab.press("space")
  tab.click("Open chat")
  expect shown_notes(tab) == ["Server side"]
  tab.press_in(css(".fold"), "enter")
  tab.press("j")
  expect shown_notes(tab).is_empty() and fold_label(tab) == "2 notes from other groups"
  tab.press_in(css(".fold"), "enter")
  tab.press("1")
  expect shown_notes(tab) == ["Server side"]
}

test "unfolded notes come into sight, even below a full box of the group's own" {
  tab = open_split_again()
  for number in 0..5 { add_note(tab, "chat", "note {number}") }
  tab.click("1 note from other groups")
  expect tab.bounding_box(css(".others .text")).overlaps(tab.bounding_box(css(".cards")))
}

test "each successor owns a split group's note, even one that's loaded later" {
  tab = open_with(three_callers())
  add_note(tab, "free", "Heap damage")
  click_verdict(tab, "Needs its caller")
  load_more(tab, [crash("poll", "1.0", "free poll main")])
  expect noted_bugs(tab) == ["free ← chat", "free ← feed", "free ← photo", "free ← poll"]
  for title in noted_bugs(tab) {
    tab.click("Open {title}")
    expect shown_notes(tab) == ["Heap damage"] and fold_label(tab) is none
  }

  expect downloaded_notes(tab) == List.filled(4, Text("Note (from free): Heap damage"))
}

test "a group with the note's signature owns it, whether or not it has any of the note's reports" {
  tab = open_with(three_callers())
  click_verdict(tab, "Bystander")
  add_note(tab, "photo", "Fixed in 4.11")
  remove_reports(tab)
  stack = each("photo main", "abort photo main")
  load_more(tab, [crash("ann", "1.0", stack)])
  if stack.starts_with("abort") { click_verdict(tab, "Bystander") }
  expect shown_notes(tab) == ["Fixed in 4.11"] and noted_bugs(tab) == ["photo"]
  expect downloaded_notes(tab) == ["Note: Fixed in 4.11"]
}

test "a note that's no group's own is still listed" {
  tab = open_split_again()
  remove_reports(tab)
  load_more(tab, three_callers()[..2])
  expect whereabouts(tab) == ["Now on chat", "None of its reports is loaded."]
  expect downloaded_notes(tab) == ["Note: Server side"]
}

test "a note that was saved without its verdicts, and had spread, is its signature's own" {
  tab = open_with(three_callers())
  note = `{"id":"1","text":"Fixed","written_at":"2027-01-01T00:00:00Z","written_on":["photo"],"homes":[["feed"],["chat"],["photo"]]}`
  tab.store(:local, "triage", `{"own":{"verdicts":{"free":"bystander"},"notes":[` + note + "]}}")
  tab.reload()
  expect noted_bugs(tab) == ["photo"] and fold_label(tab) == "1 note from other groups"
}

test "a note's later lines have the same indent, wherever it's from" {
  tab = open_with(three_callers()[..1])
  add_note(tab, "free", "Heap damage\nAsk Priya")
  expect download(tab).ends_with("   Note: Heap damage\n         Ask Priya\n")
  click_verdict(tab, "Bystander")
  expect download(tab).ends_with("   Note (from free): Heap damage\n         Ask Priya\n")
}

// `times` has the verdicts that stood when each note was written, by the note's text.
fn model_owns(bug: Group, note: Note, times: Map<Text, Verdicts>) -> Bool {
  earlier = times.get(note.text) else panic("the walk wrote every note")
  (bug.signature == note.written_on and note.homes.has(bug.signature))
    or bug.reports.any(it => signature_of(it.stack, earlier) == note.written_on)
}

// Returns whether any note has reached a group whose own it isn't.
fn check_notes(tab: BrowserTab, loaded: [Report], times: Map<Text, Verdicts>) -> Bool {
  work = stored_work(tab)
  bugs = group(loaded, work.verdicts())
  (marked, entries) = (noted_bugs(tab), download(tab).split_text("\n\n").map(it => Text(it)))
  for at, bug in bugs {
    own = work.notes.filter(note => model_owns(bug, note, times))
    expect marked.has(title_of(bug.signature)) == not own.is_empty()
    expect entries[at].lines()[2..].map(it => Text(it)) == own.map(note => {
      if note.written_on == bug.signature { return "   Note: {note.text}" }
      "   Note (from {title_of(note.written_on)}): {note.text}"
    })
  }

  expect whereabouts(tab) == work.notes.reversed().map(note => {
    owners = bugs.filter(bug => model_owns(bug, note, times)).map(it => title_of(it.signature))
    if owners.is_empty() { "None of its reports is loaded." } else { "Now on {owners.join(" ")}" }
  })

  bugs.any(bug => work.notes_on(bug.signature).any(note => not model_owns(bug, note, times)))
}

test "after any splits, merges and loads, a note is put on just the groups whose own it is" {
  set_time_limit(5m)
  var rng = random.new(each(1, 2, 3)), loaded = draw_reports(edit rng) + draw_reports(edit rng)
  var times = Map<Text, Verdicts>(), times_strayed = 0
  tab = open_with(loaded)
  for number in 0..15 {
    verdicts = stored_work(tab).verdicts()
    if number % 5 == 4 {
      if rng.chance(0.3) {
        remove_reports(tab)
        loaded.clear()
      }

      loaded.append(draw_reports(edit rng))
      load_more(tab, loaded)
    } else if number % 5 == 2 {
      withdraw(tab, verdicts.functions.keys()[rng.below(verdicts.count())])
    } else {
      // A note only strays when a merged group splits, so this splits the one with the most
      // reports.
      largest = group(loaded, verdicts).max_by(it => it.reports.size) else panic("no reports")
      stack = largest.reports[rng.below(largest.reports.size)].stack
      tab.click("Open {title_of(largest.signature)}")
      press_shortcut(tab, "{2 + rng.below(2)}")
      now = stored_work(tab).verdicts()
      add_note(tab, title_of(signature_of(stack, now)), "note {number}")
      times["note {number}"] = now
    }

    wait(10s)
    if check_notes(tab, loaded, times) { times_strayed += 1 }
  }

  expect times_strayed >= 3
}
