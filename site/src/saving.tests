// While any change is unsaved, the page says so.
import test_tabs { BrowserTab, role, wait }
import ./fixture { add_note, click_verdict, count_from, download, open_with, stored_work }
import ./rules/helpers { aging_crashes, screen_crashes }

with test_tabs

fn warns(tab: BrowserTab) -> Bool { tab.screen().contains("couldn't be saved") }

// The toast about the loaded reports has such a button too, so it's given time to go.
fn dismiss(tab: BrowserTab) {
  wait(10s)
  if tab.is_visible(role(:button, "Dismiss")) { tab.click("Dismiss") }
}

test "once notes have filled the storage, the page warns after every change" {
  set_time_limit(5m)
  tab = open_with(screen_crashes(5000, 2000, "main"))
  for number in 0..100 {
    tab.paste("New note", "note {number}")
    tab.press("enter")
  }

  click_verdict(tab, "Bystander")
  expect warns(tab)
  dismiss(tab)
  add_note(tab, "com.app.Screen0.load", "One more")
  expect warns(tab)
  for _ in 0..3 {
    click_verdict(tab, "Culprit")
    expect warns(tab)
  }

  expect download(tab).lines().count(it => it.contains("first seen in")) == 2000
}

test "the warning stays until a save works, and that save has all the work" {
  (width, height) = each((1440, 900), (360, 700))
  tab = open_with(aging_crashes())
  tab.resize(width, height)
  tab.set_storage_full(true)
  click_verdict(tab, "Culprit")
  dismiss(tab)
  add_note(tab, "login", "Ask Priya")
  expect warns(tab)
  tab.set_storage_full(false)
  click_verdict(tab, "Culprit")
  expect not warns(tab)
  tab.reload()
  expect tab.is_visible(role(:tab, "Verdicts 2")) and tab.is_visible(role(:tab, "Notes 1"))
}

test "a verdict that's saved doesn't end the warning about a release that wasn't" {
  tab = open_with(aging_crashes())
  tab.set_storage_full(true)
  count_from(tab, "5.0")
  expect warns(tab)
  dismiss(tab)
  tab.set_storage_full(false)
  click_verdict(tab, "Culprit")
  expect stored_work(tab).verdicts().count() == 1 and warns(tab)
}
