import random
import test_tabs { BrowserTab, becomes_true, css, open_tab, role }
import ../fixture {
  choose, click_verdict, family_field, group_sizes, judge_family, news_line, open_with,
  press_shortcut, question, stored_work,
}
import ../rules/helpers { Family, crash, deep_crashes, draw_reports, judged, library_crashes }
import ../rules/report_file
import ../rules/verdicts { Verdict, signature_of }

with test_tabs

fn members(tab: BrowserTab) -> List<Text> { tab.texts(css(".members tbody tr")) }

fn outcomes(tab: BrowserTab) -> List<Text> { tab.texts(css(".outcome")) }

fn open_dialog() -> BrowserTab {
  tab = open_with(library_crashes())
  press_shortcut(tab, "f")
  tab
}

test "the dialog says what each verdict would do, and choosing one does that in one step" {
  tab = open_with(library_crashes())
  before = group_sizes(tab)
  if each(true, false) { press_shortcut(tab, "f") } else { tab.click("Judge a family…") }
  expect tab.value(family_field) == "sys." and tab.is_focused(family_field)
  expect tab.texts(css(".matches")) == ["4 functions match."]
  expect members(tab) == ["sys.abort", "sys.free", "sys.list.at", "sys.pool"]
  expect outcomes(tab) == [
    "0 reports would regroup, leaving 4 groups",
    "6 reports would regroup, leaving 5 groups",
    "6 reports would regroup, leaving 7 groups",
  ]

  choose(tab, "Bystander")
  expect group_sizes(tab)
    == ["app.chat 2", "app.feed 2", "Only bystanders 1", "app.photo 1", "system 1"]
  expect tab.count(role(:dialog)) == 0 and question(tab) == "Is app.chat the culprit?"
  expect tab.is_visible(role(:tab, "Verdicts 1"))
  expect news_line(tab) == "The family “sys.” is a bystander. 6 reports regrouped."
  tab.click("Undo")
  expect before.size == 4 and group_sizes(tab) == before and tab.is_disabled("Undo")
}

test "choosing returns to the queue, even if the verdict already stood and takes no step" {
  tab = open_with(library_crashes())
  for _ in 0..2 {
    tab.click("Open system")
    judge_family(tab, "net.", "Culprit")
    expect question(tab) == "Is sys.free the culprit?"
  }

  tab.click("Undo")
  expect tab.is_disabled("Undo")
}

test "the matches follow the text exactly" {
  tab = open_dialog()
  tab.type(family_field, "sys")
  expect members(tab) == ["sys.abort", "sys.free", "sys.list.at", "sys.pool", "system"]
  for text in ["SYS.", "sys*", "free", " sys."] {
    tab.type(family_field, text)
    expect members(tab).is_empty()
      and tab.texts(css(".matches"))[0].starts_with("0 functions match.")
    expect outcomes(tab) == List.filled(3, Text("0 reports would regroup, leaving 4 groups"))
  }

  choose(tab, "Bystander")
  expect stored_work(tab).verdicts().families.keys() == [" sys."]
}

test "while the field is blank, no verdict can be chosen" {
  tab = open_dialog()
  expect tab.count(css(".choice:disabled")) == 0
  tab.type(family_field, each("", "  "))
  expect tab.count(css(".choice:disabled")) == 3 and members(tab).is_empty()
}

test "exceptions are marked, even those that agree, and are left out of the figures" {
  tab = open_with(library_crashes())
  judge_family(tab, "sys.list.", "Bystander")
  tab.click("Open sys.abort")
  click_verdict(tab, "Culprit")
  press_shortcut(tab, "f")
  expect tab.texts(css(".matches"))
    == ["4 functions match, with 2 exceptions that this verdict won't decide."]
  expect members(tab) == [
    "sys.abort Has its own verdict",
    "sys.free",
    "sys.list.at Goes by the family sys.list.",
    "sys.pool",
  ]
  expect outcomes(tab)[1] == "3 reports would regroup, leaving 5 groups"
}

test "the page's keys do nothing in the dialog, and Escape changes nothing" {
  tab = open_with(library_crashes())
  tab.click("Open system")
  click_verdict(tab, "Culprit")
  tab.type("New note", "half")
  press_shortcut(tab, "f")
  for key in ["1", "2", "3", "enter"] { tab.press(key) }
  expect tab.value(family_field) == "sys.123"
  for key in ["2", "j", "?", "f"] { tab.press_in("Cancel", key) }
  expect tab.count(role(:dialog)) == 1 and tab.value(family_field) == "sys.123"

  // The browser takes this as undoing the typing in the dialog's field.
  tab.press_in("Cancel", "ctrl+z")
  tab.press("escape")
  expect tab.count(role(:dialog)) == 0 and question(tab) == "Is sys.free the culprit?"
  expect stored_work(tab).verdicts() == judged(culprits: "system")
  expect tab.value("New note") == "half" and stored_work(tab).notes.is_empty()
}

test "the keyboard alone can judge a family, and then go on with the queue" {
  tab = open_dialog()
  for key in ["tab", "tab", "enter", "1"] { tab.press(key) }
  expect stored_work(tab).verdicts() == judged(culprits: "app.chat", bystanders: "sys.*")
}

test "the field begins with the leading function's family, or is empty if none leads" {
  tab = open_with([crash("ann", "1.0", "free std::vector.at"), crash("bo", "1.0", "")])
  click_verdict(tab, "Needs its caller")
  press_shortcut(tab, "f")
  expect tab.value(family_field) == "std::"
  choose(tab, "Culprit")
  if each(false, true) { tab.click("Open Only bystanders") }
  press_shortcut(tab, "f")
  expect tab.value(family_field) == ""
}

test "the figures follow another tab's verdicts" {
  tab = open_dialog()
  judge_family(open_tab("/"), "sys.", "Bystander")
  expect outcomes(tab)[..2]
    == ["6 reports would regroup, leaving 4 groups", "0 reports would regroup, leaving 5 groups"]
  expect tab.texts(css(".choice[aria-pressed=true] strong")) == ["Bystander"]
}

test "with thousands of reports, the figures are for the latest text, and the names come in pages" {
  set_time_limit(2m)
  tab = open_with(deep_crashes(2100))
  press_shortcut(tab, "f")
  tab.type(family_field, "caller")
  tab.type(family_field, "library")
  expect not outcomes(tab)[1].starts_with("0 reports")
  expect becomes_true(5s, () => tab.count(css(".counting")) == 0)
  expect outcomes(tab)[1] == "2,100 reports would regroup, leaving 200 groups"
  expect tab.texts(css(".matches")) == ["210 functions match."] and members(tab).size == 25
  choose(tab, "Bystander")
  expect tab.is_visible(role(:tab, "Bugs 200"))
}

test "it fits a phone" {
  tab = open_with(deep_crashes(40))
  tab.resize(360, 640)
  tab.click("Judge a family…")
  tab.type(family_field, "library")
  box = tab.bounding_box(role(:dialog))
  expect box.x >= 0.0 and box.x + box.width <= 360.0 and box.y + box.height <= 640.0
  expect not tab.overflows_horizontally(role(:dialog))
    and not tab.overflows_horizontally(css("html"))
}

test "the page's keys do nothing once the dialog's focused button has been disabled" {
  tab = open_with(deep_crashes(30))
  press_shortcut(tab, "f")
  tab.type(family_field, "caller")
  tab.click(css(".family-dialog [aria-label='Next page']"))
  expect members(tab).size == 5
  for key in ["2", "?"] { tab.press(key) }
  expect tab.count(role(:dialog)) == 1 and stored_work(tab).verdicts() == judged()
}

test "after any verdicts, the dialog's figures are what choosing then gives" {
  set_time_limit(5m)
  var rng = random.new(each(1, 2)), times_regrouped = 0
  reports = report_file.new_among(draw_reports(edit rng) + draw_reports(edit rng), [])
  tab = open_with(reports)

  // The families go from short to long, since one that's all exceptions would regroup nothing.
  for number in 0..2 * Family.all.size {
    if number == 6 { press_shortcut(tab, "{1 + rng.below(3)}") }
    (before, chosen) = (stored_work(tab).verdicts(), rng.below(3))
    press_shortcut(tab, "f")
    tab.type(family_field, Family.all[number / 2].name)
    promised = outcomes(tab)[chosen]
    choose(tab, Verdict.all[chosen].label)

    after = stored_work(tab).verdicts()
    regrouped = reports.count(it => signature_of(it.stack, before) != signature_of(it.stack, after))
    groups = group_sizes(tab).size.with_noun("group", "groups")
    expect promised == "{regrouped.with_noun("report", "reports")} would regroup, leaving {groups}"
    if regrouped > 0 { times_regrouped += 1 }
  }

  expect times_regrouped >= 3
}
