import json
import test_tabs { css, open_tab, role }
import ../fixture {
  bug_rows, crashes, drop_file, load_more, open_with, pick_from_menu, remove_reports, totals,
}
import ../rules/report_file

with test_tabs

test "loaded reports are ranked by installations, and are still there after a reload" {
  tab = open_with(crashes())
  expected: List<Text> = ["1 free 4 6 4.9", "2 abort 2 2 4.10", "3 feed 1 1 5.0", "4 login 1 7 4.9"]
  expect bug_rows(tab) == expected
  tab.reload()
  expect bug_rows(tab) == expected
  expect totals(tab) == "16 reports from 8 installations"
}

test "a file that overlaps the last adds only what's new" {
  tab = open_with(crashes()[..9])
  load_more(tab, crashes()[6..])
  expect tab.is_visible("Added 7 reports, and skipped 3 repeats.")
  expect totals(tab) == "16 reports from 8 installations"
  expect tab.count(role(:dialog)) == 0
}

test "a file that's loaded again adds nothing, and one that repeats itself counts once" {
  tab = open_with(crashes() + crashes())
  expect tab.is_visible("Added 16 reports, and skipped 16 repeats.")
  load_more(tab, crashes())
  expect tab.is_visible("Added 0 reports, and skipped 16 repeats.")
  expect totals(tab) == "16 reports from 8 installations"
}

test "reports that two tabs have both saved count once" {
  tab = open_with(crashes()[..9])
  tab.store_file("reports/other-tab", "\{\"reports\":{json.encode(crashes()[6..].list())}}".bytes)
  expect totals(tab) == "16 reports from 8 installations"
  expect bug_rows(tab)
    == ["1 free 4 6 4.9", "2 abort 2 2 4.10", "3 feed 1 1 5.0", "4 login 1 7 4.9"]
}

test "a file with a bad line or no reports adds nothing, and says why" {
  tab = open_tab("/")
  tab.click("Your reports")
  drop_file(tab, "bad.jsonl", report_file.write(crashes()).replace("4.11", "next"))
  expect tab.texts(css(".alert")) == [
    `Nothing was loaded, because of bad.jsonl. Line 6: "release": must be numbers with dots between them, such as 4.10.2`,
  ]
  drop_file(tab, "empty.jsonl", "\n")
  expect tab.texts(css(".alert"))
    == ["Nothing was loaded, because of empty.jsonl. It has no reports."]
  expect totals(tab) == "0 reports from 0 installations"
}

test "reports are only removed after a yes" {
  tab = open_with(crashes())
  pick_from_menu(tab, "Remove your reports…")
  tab.press("escape")
  expect bug_rows(tab).size == 4
  remove_reports(tab)
  tab.reload()
  expect tab.is_visible("Bring your own crashes")
}

test "of several files, either all are loaded or none is" {
  tab = open_tab("/")
  tab.click("Your reports")
  tab.add_file("one.jsonl", "text/plain", report_file.write(crashes()[..9]).bytes)
  tab.add_file("two.jsonl", "text/plain", report_file.write(crashes()[9..]).bytes)
  tab.add_file("photo.png", "image/png", [0xff, 0xfe])
  tab.drop_files(css(".drop-zone"), ["one.jsonl", "photo.png"])
  expect totals(tab) == "0 reports from 0 installations"
  expect tab.has_text(css(".alert"), "It isn't UTF-8 text.")
  tab.drop_files(css(".drop-zone"), ["one.jsonl", "two.jsonl"])
  expect totals(tab) == "16 reports from 8 installations"
}

test "the sample can be downloaded, and loads as the same groups" {
  tab = open_tab("/")
  expected = bug_rows(tab)
  tab.click("Your reports")
  tab.click("Download the sample in this format")
  drop_file(tab, "murmur.jsonl", tab.downloads()[0].text())
  expect bug_rows(tab) == expected
}
