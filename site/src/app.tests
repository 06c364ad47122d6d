import test_tabs { css, open_tab }
import ./fixture { crashes, drop_file, group_sizes, open_with, question }
import ./sample/sample

with test_tabs

test "the sample opens grouped by top function, with each installation counted once" {
  reports =
    sample.plant_bugs().flat_map(bug => bug.reports).filter(it => it.stack[0] == "objc_msgSend")
  phones = Set.of(reports.map(it => it.installation))
  tab = open_tab("/")
  expect tab.texts(css(".bugs tbody td"))[..5]
    == ["1", "objc_msgSend", phones.size.with_commas(), reports.size.with_commas(), "4.8"]
}

test "the example in README.md runs as shown" {
  lines = [
    `{"id": "r1", "installation": "ann", "release": "4.9", "stack": ["abort", "Feed.load", "main"]}`,
    `{"id": "r2", "installation": "bo", "release": "4.10", "stack": ["abort", "Feed.load", "main"]}`,
    `{"id": "r3", "installation": "bo", "release": "4.10", "stack": ["abort", "Feed.load", "main"]}`,
    `{"id": "r4", "installation": "cy", "release": "4.10", "error": "SIGABRT", "stack": ["abort", "Chat.send", "main"]}`,
  ]
  tab = open_tab("/")
  tab.click("Your reports")
  drop_file(tab, "crashes.jsonl", lines.join("\n"))
  expect group_sizes(tab) == ["abort 4"] and question(tab) == "Is abort the culprit?"
  tab.press("2")
  expect group_sizes(tab) == ["Feed.load 3", "Chat.send 1"]
  for _ in 0..2 { tab.press("1") }
  tab.click("Download the bug list")
  expect tab.downloads().map(it => it.name) == ["bug-list.txt"]
  expect tab.downloads()[0].text() == """
    1. Feed.load (settled)
       2 installations, 3 reports, first seen in 4.9

    2. Chat.send (settled)
       1 installation, 1 report, first seen in 4.10

    """
}

test "the page fits a phone, and opening a bug scrolls to its question" {
  tab = open_tab("/")
  tab.resize(390, 800)
  expect not tab.overflows_horizontally(css("html"))
    and not tab.overflows_horizontally(css(".bugs"))
  tab.click("Open Quote.measure")
  expect 0.0 <= tab.bounding_box(css(".bench h2")).y < 400.0
}

test "no tooltip is for the mouse alone" {
  tab = open_tab("/")
  tab.press("2")
  tab.click(
    css(
      "[role=tab]",
      showing: each("Called by", "Outline", "Stacks", "Releases", "Errors", "Verdicts"),
    )
  )
  expect tab.count(css("[data-tip]")) > 0
  expect tab.texts(css("[data-tip]:not(button):not([tabindex='0'])")).is_empty()
}

test "random steps never break the page" {
  set_time_limit(2m)
  open_with(crashes()).run_random_steps(150)
}
