// While any change is unsaved, the page says so.
import random
import test_tabs { BrowserTab, css, open_tab, role, wait }
import ./fixture {
  add_note, click_verdict, count_from, download, drop_file, load_more, open_title, open_with,
  press_shortcut, stored_work, totals, warns,
}
import ./rules/helpers { aging_crashes, crash, screen_crashes }
import ./rules/report_file

with test_tabs

// The toast about the loaded reports has such a button too, so it's given time to go.
fn dismiss(tab: BrowserTab) {
  wait(10s)
  if tab.is_visible(role(:button, "Dismiss")) { tab.click("Dismiss") }
}

test "once notes have filled the storage, the page warns after every change" {
  set_time_limit(5m)
  tab = open_with(screen_crashes(5000, 2000, "main"))
  for number in 0..100 {
    tab.paste("New note", "note {number}")
    tab.press("enter")
  }

  click_verdict(tab, "Bystander")
  expect warns(tab)
  dismiss(tab)
  add_note(tab, "com.app.Screen0.load", "One more")
  expect warns(tab)
  for _ in 0..3 {
    click_verdict(tab, "Culprit")
    expect warns(tab)
  }

  expect download(tab).lines().count(it => it.contains("first seen in")) == 2000
}

test "the warning stays until a save works, and that save has all the work" {
  (width, height) = each((1440, 900), (360, 700))
  tab = open_with(aging_crashes())
  tab.resize(width, height)
  tab.set_storage_full(true)
  click_verdict(tab, "Culprit")
  dismiss(tab)
  add_note(tab, "login", "Ask Priya")
  expect warns(tab)
  tab.set_storage_full(false)
  click_verdict(tab, "Culprit")
  expect not warns(tab)
  tab.reload()
  expect tab.is_visible(role(:tab, "Verdicts 2")) and tab.is_visible(role(:tab, "Notes 1"))
}

test "a verdict that's saved doesn't end the warning about a release that wasn't" {
  tab = open_with(aging_crashes())
  tab.set_storage_full(true)
  count_from(tab, "5.0")
  expect warns(tab)
  dismiss(tab)
  tab.set_storage_full(false)
  click_verdict(tab, "Culprit")
  expect stored_work(tab).verdicts().count() == 1 and warns(tab)
}

// There's a case for each thing that the page saves.
type Change = verdict | note | undo | reports | release | source

fn make(tab: BrowserTab, change: Change, number: Int) {
  match change {
    :verdict => press_shortcut(tab, "{1 + number % 3}")
    :note => {
      press_shortcut(tab, "j")
      tab.type("New note", "note {number}")
      tab.press("enter")
    }
    :undo => press_shortcut(tab, "ctrl+z")
    :reports => load_more(tab, [crash("jo", "5.0", "new{number} main")])
    :release => count_from(
      tab,
      if tab.has_text(css(".chosen-release"), "All") { "4.10" } else { "All releases" },
    )
    :source => tab.click(css(".segmented [aria-pressed=false]"))
  }
}

fn state_of(tab: BrowserTab) -> List<Text> {
  tab.texts(
    css(".segmented [aria-pressed=true], .chosen-release, .totals, .ledger [role=tab], .legend")
  )
}

// A new tab shows what a reload would.
fn would_outlast_reload(tab: BrowserTab) -> Bool {
  fresh = open_tab("/")
  is_same = state_of(fresh) == state_of(tab)
  fresh.close()
  is_same
}

test "whichever saves fail, and whatever is dismissed, the page warns if a reload would lose anything" {
  set_time_limit(5m)
  var rng = random.new(each(1, 2, 3)), changes = Change.all.list() + Change.all.list()
  var times_at_risk = 0
  rng.shuffle(edit changes)
  tab = open_with(aging_crashes())
  for number, change in changes {
    tab.set_storage_full(rng.chance(0.5))
    make(tab, change, number)
    dismiss(tab)
    if not would_outlast_reload(tab) {
      expect warns(tab)
      times_at_risk += 1
    }
  }

  expect times_at_risk >= 3
}

test "Try again saves a change of any kind, and only then does the warning go" {
  set_time_limit(2m)
  tab = open_with(aging_crashes())
  click_verdict(tab, "Culprit")
  tab.set_storage_full(true)
  make(tab, each(Change.all), 0)
  tab.click("Try again")
  expect warns(tab) and not would_outlast_reload(tab)
  tab.set_storage_full(false)
  tab.click("Try again")
  expect not warns(tab) and would_outlast_reload(tab)
}

test "one Try again saves every kind of change at once" {
  tab = open_tab("/")
  tab.click("Your reports")
  tab.set_storage_full(true)
  drop_file(tab, "nine.jsonl", report_file.write(aging_crashes()))
  add_note(tab, "free", "Ask Priya")
  click_verdict(tab, "Culprit")
  count_from(tab, "4.10")
  expect warns(tab)
  tab.set_storage_full(false)
  tab.click("Try again")
  expect not warns(tab)
  tab.reload()
  expect tab.texts(css(".ledger [role=tab]")) == ["Bugs 3", "Verdicts 1", "Notes 1"]
  expect totals(tab) == "5 of 9 reports from 4 installations"
}

test "once another tab has saved the same thing, Try again only saves the choice of reports" {
  set_time_limit(2m)
  change = each(Change.verdict, Change.release, Change.source)
  (tab, other) = (open_with(aging_crashes()), open_tab("/"))
  tab.set_storage_full(true)
  make(tab, change, 0)
  tab.set_storage_full(false)
  make(other, change, 1)
  before = state_of(other)
  tab.click("Try again")
  expect warns(tab) == (change != :source) and state_of(other) == before
}

test "the warning stays in the window, and neither covers the work nor is covered by a dialog" {
  (width, height) = each((1440, 900), (360, 700))
  tab = open_with(aging_crashes())
  tab.resize(width, height)
  tab.set_storage_full(true)
  click_verdict(tab, "Culprit")
  tab.scroll_by(css(".bugs"), 0.0, 2000.0)
  warning = tab.bounding_box(css(".unsaved"))
  expect warning.y == 0.0 and warning.width <= F64(width) and warning.height < 50.0
  tab.click("Open poll")
  expect tab.bounding_box(css("#question")).y >= warning.height
  expect download(tab).starts_with("1. free (settled)")
  tab.click("How it works")
  expect tab.bounding_box(role(:dialog)).y >= warning.height
}

test "saved work opens with its families, and with the verdicts that its notes were written under" {
  tab = open_with(aging_crashes())
  tab.store(
    :local,
    "triage",
    `{"own":{"verdicts":{"login":"culprit"},"families":{"fr":"with_caller"},"notes":[{"id":"1","text":"Ask Priya","written_at":"2027-01-01T00:00:00Z","written_on":["chat"],"written_under":{},"written_under_families":{"fr":"bystander"},"homes":[["free","chat"],["free","feed"]]}]}}`,
  )
  tab.reload()
  expect open_title(tab) == "free ← feed" and tab.is_visible("1 note from other groups")
  expect download(tab) == """
    1. free ← feed (in doubt)
       3 installations, 3 reports, first seen in 4.9

    2. login (settled)
       3 installations, 3 reports, first seen in 4.9

    3. poll (in doubt)
       1 installation, 1 report, first seen in 5.0

    4. free ← chat (in doubt)
       1 installation, 2 reports, first seen in 4.10
       Note (from chat): Ask Priya

    """
}
