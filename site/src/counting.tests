// Reports from before the chosen release stay loaded, but aren't counted.
import test_tabs { BrowserTab, css, open_tab, role, wait }
import ./fixture {
  bug_rows, choose, clear_and_confirm, click_verdict, count_from, download, family_field, load_more,
  news_line, open_title, open_with, question, remove_reports, show_listing, stored_work, totals,
}
import ./rules/helpers { aging_crashes, crash }
import ./rules/report { Report }

with test_tabs

fn open_from(release: Str) -> BrowserTab {
  tab = open_with(aging_crashes())
  count_from(tab, release)
  tab
}

fn choice(tab: BrowserTab) -> Text { tab.texts(css(".count-from .chosen-release")).join(" ") }

fn offered(tab: BrowserTab) -> List<Text> {
  tab.click(css(".count-from"))
  options = tab.texts(role(:menuitemradio))
  expect tab.texts(css("[role=menuitemradio][aria-checked=true]")) == [choice(tab)]
  tab.press("escape")
  options
}

test "each release is offered once, newest first, and the oldest counts everything" {
  tab = open_with(aging_crashes())
  list: List<Text> = ["1 free 3 5 4.9", "2 login 3 3 4.9", "3 poll 1 1 5.0"]
  expect offered(tab) == ["All releases", "5.0", "4.10", "4.9"] and choice(tab) == "All releases"
  expect totals(tab) == "9 reports from 7 installations" and bug_rows(tab) == list
  count_from(tab, "4.9")
  expect totals(tab) == "9 of 9 reports from 7 installations" and bug_rows(tab) == list
}

test "the totals, the bar, the list and the queue go by the counted reports" {
  tab = open_from("4.10")
  expect totals(tab) == "5 of 9 reports from 4 installations"
  expect tab.texts(css(".legend li")) == ["Settled 0", "In doubt 5"]
  expect bug_rows(tab) == ["1 login 2 2 4.9", "2 poll 1 1 5.0", "3 free 1 2 4.9"]
  expect question(tab) == "Is login the culprit?"
  wait(1s)
  report = tab.bounding_box(css(".tiles")).width / 5.0
  expect tab.bounding_boxes(css(".tile")).map(it => (it.width / report).round()) == [2.0, 1.0, 2.0]
}

test "so do the open group, its tabs and its forecasts, but not their first releases" {
  tab = open_from("4.10")
  expect tab.texts(css(".figures dd")) == ["2", "2", "4.9"]
  expect tab.texts(css(".node")) == ["main 2 installs · since 4.9 2 reports"]
  tab.click("Outline")
  expect tab.texts(role(:treeitem)) == ["main 2 installs · 2 reports · since 4.9"]
  tab.click("Open free")
  expect tab.texts(css(".summary")) == ["Stays together", "Becomes chat", "Becomes free ← chat"]
  tab.click("Called by")
  expect tab.texts(css(".trunk")) == ["free 2 reports"]
  expect tab.texts(css(".node[data-column='0']")) == ["chat 1 install · since 4.10 2 reports"]
  tab.click("Stacks")
  expect tab.texts(css(".stacks li")) == ["2 reports free ← chat ← main"]
  tab.click("Releases")
  expect tab.texts(css(".releases li")) == ["1 4.10", "1 5.0"]
  tab.click("Errors")
  expect tab.texts(css(".errors tbody tr")) == ["SIGABRT 2"]
}

test "the clue knows of the oldest release, even if no listed group has it" {
  stacks = ["free feed", "free chat"]
  tab = open_with(stacks.map(it => crash("ann", "5.0", it)) + [crash("bo", "4.9", "login")])
  count_from(tab, "5.0")
  expect tab.texts(css(".clue"))
    == ["Its 2 callers all began to crash in 5.0, which suggests one bug."]
}

test "a family matches and decides among all the functions, but regroups only counted reports" {
  tab = open_from("4.10")
  tab.press("f")
  tab.type(family_field, "f")
  expect tab.texts(css(".members tbody tr")) == ["feed", "free"]
  expect tab.texts(css(".outcome"))[1] == "2 reports would regroup, leaving 3 groups"
  count_from(open_tab("/"), "5.0")
  expect tab.texts(css(".outcome"))[1] == "1 report would regroup, leaving 3 groups"
  choose(tab, "Bystander")
  expect news_line(tab) == "The family “f” is a bystander. 1 report regrouped."
  show_listing(tab, "Verdicts")
  expect tab.texts(css(".families small")) == ["Family that decides 2 functions"]
}

test "the download says which release it's counted from" {
  expect download(open_from("5.0")) == """
    Counted from release 5.0

    1. poll (in doubt)
       1 installation, 1 report, first seen in 5.0

    2. free (in doubt)
       1 installation, 1 report, first seen in 4.9

    3. login (in doubt)
       1 installation, 1 report, first seen in 4.9

    """
}

// Makes a bystander of free, and culprits of all that's left from 4.10.
fn open_sorted() -> BrowserTab {
  tab = open_from("4.10")
  for key in ["f", "escape"] { tab.press(key) }
  tab.click("Open free")
  click_verdict(tab, "Bystander")
  expect news_line(tab) == "free is a bystander. 2 reports regrouped."
  expect bug_rows(tab) == ["1 login 2 2 4.9", "2 poll 1 1 5.0", "3 chat 1 2 4.10"]
  for _ in 0..3 { click_verdict(tab, "Culprit") }
  tab
}

test "a group with no counted report isn't listed or asked about" {
  expect open_sorted().texts(css(".result"))
    == ["4 verdicts sorted 5 reports into 3 groups. Open any of them to think again."]
}

test "choosing returns to the queue, is no step, and ends neither Undo nor Redo" {
  tab = open_sorted()
  tab.click("Open login")
  count_from(tab, "All releases")
  expect bug_rows(tab) == ["1 feed 3 3 4.9", "2 login 3 3 4.9", "3 poll 1 1 5.0", "4 chat 1 2 4.10"]
  expect question(tab) == "Is feed the culprit?"
  tab.click("Undo")
  expect stored_work(tab).verdicts().functions.keys() == ["free", "login", "poll"]
  expect choice(tab) == "All releases"
  count_from(tab, "5.0")
  tab.click("Redo")
  expect stored_work(tab).verdicts().get("chat") == :culprit and choice(tab) == "5.0"
}

test "another tab follows the choice, and can still undo" {
  (tab, other) = (open_with(aging_crashes()), open_tab("/"))
  click_verdict(other, "Bystander")
  before = stored_work(tab)
  count_from(tab, "5.0")
  expect choice(other) == "5.0" and question(other) == "Is poll the culprit?"
  expect stored_work(tab) == before
  other.click("Undo")
  expect bug_rows(tab) == ["1 poll 1 1 5.0", "2 free 1 1 4.9", "3 login 1 1 4.9"]
}

test "the choice outlasts a reload and more reports, until the reports are removed" {
  tab = open_from("5.0")
  tab.reload()
  load_more(tab, [crash("hal", "5.1", "poll main"), crash("ivy", "4.8", "poll main")])
  expect choice(tab) == "5.0" and totals(tab) == "4 of 11 reports from 4 installations"
  expect bug_rows(tab)[0] == "1 poll 2 2 4.8"
  expect offered(tab) == ["All releases", "5.1", "5.0", "4.10", "4.9", "4.8"]
  tab.click("Sample app")
  expect choice(tab) == "All releases"
  count_from(tab, "4.12")
  tab.click("Your reports")
  expect choice(tab) == "5.0"
  remove_reports(tab)
  expect offered(tab) == ["All releases"]
  load_more(tab, aging_crashes())
  expect choice(tab) == "All releases" and totals(tab) == "9 reports from 7 installations"
  tab.click("Sample app")
  expect choice(tab) == "4.12"
}

test "the choice outlasts clearing the verdicts" {
  tab = open_sorted()
  clear_and_confirm(tab)
  expect choice(tab) == "4.10" and question(tab) == "Is login the culprit?"
}

test "a saved release that no report has counts as All releases" {
  tab = open_with(aging_crashes())
  tab.store(:local, "count_from", `{"own":"5.0"}`)
  expect choice(tab) == "5.0"
  tab.store(:local, "count_from", `{"own":"6.0"}`)
  expect choice(tab) == "All releases" and totals(tab) == "9 reports from 7 installations"
}

test "the sample's score needs All releases" {
  tab = open_tab("/")
  count_from(tab, each("5.0", "4.8"))
  while open_title(tab) is not none { click_verdict(tab, "Culprit") }
  expect tab.count(css(".finish h3")) == 0
  expect tab.texts(css(".no-score"))
    == ["The sample's score needs All releases, under Count from at the top."]
  count_from(tab, "All releases")
  while open_title(tab) is not none { click_verdict(tab, "Culprit") }
  expect tab.count(css(".no-score")) == 0
  expect tab.texts(css(".finish h3"))
    == ["You isolated 1 of the 17 bugs that were planted in the sample."]
}

test "a release can be typed without giving a verdict, and the keys work straight after" {
  tab = open_with(aging_crashes())
  tab.focus("Your reports")
  for key in ["tab", "enter", "4", ".", "1", "enter"] { tab.press(key) }
  expect tab.is_focused("Count from 4.10") and tab.is_disabled("Undo")
  tab.press("1")
  expect question(tab) == "Is poll the culprit?" and choice(tab) == "4.10"
  for key in ["space", "home", "down", "enter"] { tab.press(key) }
  expect choice(tab) == "5.0"
}

test "it fits a phone, however many releases there are and however long" {
  long = "5.1{".20270109".repeat(6)}"
  reports = List.filled_by(200, at => crash("ann", "4.{at}", "free")) + [crash("bo", long, "free")]
  tab = open_with(reports)
  tab.resize(360, 640)
  tab.click(css(".count-from"))
  list = tab.bounding_box(css("[role=menu]"))
  expect list.x >= 0.0 and list.x + list.width <= 360.0 and list.y + list.height <= 640.0
  for key in ["end", "enter"] { tab.press(key) }
  expect choice(tab) == "4.0"
  count_from(tab, long)
  expect totals(tab) == "1 of 201 reports from 1 installation"
  expect not tab.overflows_horizontally(css("html"))
}

test "a choice that shortens a list doesn't leave it on an empty page" {
  old_reports = List.filled_by(60, at => Report { ..crash("ann", "4.9", "free"), error: "E{at}" })
  others = List.filled_by(60, at => crash("bo", "4.9", "other{at}"))
  tab = open_with(old_reports + others + [crash("cy", "5.0", "free")])
  tab.click("Errors")
  tab.click(css(".exhibit [aria-label='Next page']"))
  tab.click(css(".ledger [aria-label='Next page']"))
  count_from(tab, "5.0")
  expect tab.texts(css(".errors tbody tr")) == ["SIGABRT 1"] and bug_rows(tab) == ["1 free 1 1 4.9"]
}
