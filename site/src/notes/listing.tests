// The Notes tab lists every note, and leads to all its groups. It's quick to draw, however many
// notes or groups there are.
import json
import test_tabs { BrowserTab, css, in_row, open_tab, role }
import ../fixture {
  add_note, click_verdict, count_from, judge_family, news_line, noted_bugs, open_title, open_with,
  open_with_note, question, show_listing, stored_work, three_callers, whereabouts,
}
import ../rules/helpers { aging_crashes, crash, methods_in, screen_crashes }
import ../rules/triage { Triage }
import ../rules/verdicts { Verdicts }

with test_tabs

test "the list of notes leads to the groups that a note has reached" {
  tab = open_with_note()
  click_verdict(tab, "Bystander")
  tab.click(role(:tab, "Notes 1"))
  expect tab.texts(css(".owners button")) == ["feed", "chat", "photo"]
  tab.click("Go to photo")
  expect question(tab) == "Is photo the culprit?"
}

test "a note on a group that isn't listed is still under Notes" {
  tab = open_with(aging_crashes())
  click_verdict(tab, "Bystander")
  add_note(tab, "feed", "Fixed")
  count_from(tab, "4.10")
  expect noted_bugs(tab).is_empty()
  expect whereabouts(tab) == ["None of its reports is from 4.10 or later."]
}

test "a long list of notes is drawn as it's scrolled, down to the oldest" {
  set_time_limit(5m)
  tab = open_with(three_callers())
  tab.resize(each(1280, 390), 800)
  var work = Triage()
  for at in 0..100 {
    work.add_note("{at}", ["free"], "note {at}", Clock.now(), [], Verdicts {})
  }

  tab.store(:local, "triage", `{"own":` + json.encode(work) + "}")
  show_listing(tab, "Notes")
  drawn = tab.texts(css(".all-notes .text"))
  expect drawn.first() == "note 99" and drawn.size < 50
  tab.focus(css(".all-notes [aria-label='Delete the note “note 99”']"))
  for _ in 0..2 * 99 { tab.press("tab") }
  expect tab.is_focused(css(".all-notes [aria-label='Delete the note “note 0”']"))
}

// A test's clock stands still while the page draws, so this counts what there is to draw. Chromium
// takes about a second for 30,000 of these elements.
fn expect_quick_to_draw(tab: BrowserTab) {
  expect 0 < tab.count(css(".all-notes *")) <= 1000 * tab.count(css(".all-notes .note"))
}

test "ten notes on 2,000 long signatures are quick to draw, at Undo and Redo too" {
  set_time_limit(5m)
  tab = open_with(screen_crashes(5000, 2000, methods_in("com.app.lib", 24)))
  for number in 0..10 { add_note(tab, "abort", "note {number}") }
  click_verdict(tab, "Bystander")
  judge_family(tab, "com.", "Needs its caller")
  show_listing(tab, "Notes")
  expect_quick_to_draw(tab)
  expect tab.texts(css(".owners")).all(it => it.starts_with("Now on 2,000 groups"))
  for step in ["Undo", "Redo"] {
    tab.click(step)
    expect_quick_to_draw(tab)
  }

  tab.click(in_row("note 9", "Show all 2,000…"))
  tab.click(css("dialog nav button", text: "80"))
  expect tab.texts(css("dialog .bug")).last()
    == "com.app.Screen1999.load ← (23 more) ← com.app.lib.Class23.method"
  tab.click(css("dialog .bug", showing: "Screen1999."))
  expect tab.has_text(css("#question"), "com.app.Screen1999.load ← com.app.lib.Class0.method")
}

test "what's drawn for a note doesn't grow with its groups, their functions or the names of those" {
  set_time_limit(5m)
  (groups, rest) =
    each((300, "main"), (10, methods_in("com.app.lib", 300)), (10, "com{".Outer".repeat(300)}"))

  tab = open_with(screen_crashes(groups, groups, rest))
  add_note(tab, "abort", "Ask Priya")
  click_verdict(tab, "Bystander")
  judge_family(tab, "com.", "Needs its caller")
  show_listing(tab, "Notes")
  expect_quick_to_draw(tab)
  expect not tab.overflows_horizontally(css(".all-notes"))
}

// The note is on all the screens, and not on `login`, which ranks first.
fn open_with_note_on(screens: Int) -> BrowserTab {
  logins = ["ann", "bo"].map(it => crash(it, "1.0", "login"))
  tab = open_with(logins + screen_crashes(screens, screens, "main"))
  add_note(tab, "abort", "Ask Priya")
  click_verdict(tab, "Bystander")
  show_listing(tab, "Notes")
  tab
}

test "a note names its ten highest groups, and leads to each of its groups and no other" {
  set_time_limit(2m)
  screens = each(10, 11, 27)
  tab = open_with_note_on(screens)
  ranked = List.filled_by(screens, at => "com.app.Screen{at}.load").sorted()
  expect tab.texts(css(".owners .group-name")) == ranked[..10]
  if screens == 10 {
    expect tab.texts(css(".owners")) == ["Now on {ranked.join(" ")}"]
    return
  }

  tab.click("Show all {screens}…")
  var listed = tab.texts(css("dialog .bug"))
  if screens > 25 {
    tab.click("Next page")
    listed.append(tab.texts(css("dialog .bug")))
  }

  expect listed == ranked
  tab.click("Open com.app.Screen9.load")
  expect open_title(tab) == "com.app.Screen9.load" and tab.count(css("dialog")) == 0
}

test "the page's keys do nothing while a note's groups are listed, even with the focus lost" {
  tab = open_with_note_on(27)
  tab.click("Show all 27…")
  tab.click("Next page")
  tab.press("2")
  expect stored_work(tab).verdicts().count() == 1
  tab.press("escape")
  tab.press("2")
  expect stored_work(tab).verdicts().count() == 2
}

// Each row reads as its rank and its name.
fn listed_groups(tab: BrowserTab) -> List<Text> {
  (ranks, titles) = (tab.texts(css("dialog td:first-child")), tab.texts(css("dialog .bug")))
  List.filled_by(titles.size, at => "{ranks[at]} {titles[at]}")
}

test "a note's groups keep their ranks, and their dialog closes when another tab deletes the note" {
  set_time_limit(2m)
  screens =
    List.filled_by(12, at => crash("i{at}", if at == 11 { "1.0" } else { "2.0" }, "abort s{at}"))
  tab = open_with(screens + ["ann", "bo"].map(it => crash(it, "2.0", "login")))
  add_note(tab, "abort", "Ask Priya")
  click_verdict(tab, "Bystander")
  expect whereabouts(tab)[0].starts_with("Now on 12 groups")
  count_from(tab, "2.0")
  expect whereabouts(tab)[0].starts_with("Now on 11 groups")

  show_listing(tab, "Notes")
  tab.click("Show all 11…")
  expect tab.texts(css("dialog td:first-child")) == List.filled_by(11, at => "{at + 2}")
  tab.type("Find a function", "s1")
  expect listed_groups(tab) == ["3 s1", "4 s10"]

  other = open_tab("/")
  show_listing(other, "Notes")
  other.click("Delete the note “Ask Priya”")
  expect tab.count(css("dialog")) == 0
  tab.press("1")
  expect news_line(tab) == "login is a culprit."
}
