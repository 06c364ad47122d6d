import random
import test_tabs { BrowserTab, css, role }
import ../fixture { open_with }
import ../rules/helpers { crash }
import ../rules/report { Report }

with test_tabs

fn failing_with(errors: [Text], stack: Str = "free feed main") -> List<Report> {
  List.filled_by(errors.size, at => Report {
    ..crash("phone{at}", "1.0", stack),
    error: errors[at],
  })
}

fn error_rows(tab: BrowserTab) -> List<Text> { tab.texts(css(".errors tbody tr:has(.message)")) }

test "the count of the other errors opens the list of them all" {
  tab = open_with(failing_with([
    "SIGSEGV", "SIGSEGV", "Out of memory", "SIGABRT", "SIGABRT", "SIGABRT", "Bad index", " ", "",
  ]))
  expect tab.texts(css(".error")) == ["SIGABRT", "SIGSEGV", "2 more"]
  if each(false, true) { tab.press_in("2 more", "enter") } else { tab.click("2 more") }
  expect tab.texts(css(".bench [role=tab]"))[3..] == ["Releases", "Errors"]
  expect error_rows(tab)
    == ["SIGABRT 3", "SIGSEGV 2", "Bad index 1", "Out of memory 1", "No error given 2"]
}

test "errors that tie go by their characters' codes, in the badges too" {
  tab = open_with(failing_with(["b", "😀", "é", "a9", "ａ", "Z", "a10"]))
  expect tab.texts(css(".error")) == ["Z", "a10", "5 more"]
  tab.click(role(:tab, "Errors"))
  expect error_rows(tab) == ["Z 1", "a10 1", "a9 1", "b 1", "é 1", "ａ 1", "😀 1"]
}

test "reports with no error get no badge, and don't share a row with an error of that name" {
  tab = open_with(failing_with(["", "\t", "No error given"]) + failing_with([""], stack: "login"))
  tab.click(role(:tab, "Errors"))
  expect tab.count(css(".error")) == 1
    and error_rows(tab) == ["No error given 1", "No error given 2"]
  tab.click("Open login")
  expect tab.count(css(".error")) == 0 and error_rows(tab) == ["No error given 1"]
}

test "a long error is shown in full, even on a phone" {
  error = "NSInvalidArgumentException".repeat(12)
  tab = open_with(failing_with([error]))
  tab.resize(390, 800)
  tab.click(role(:tab, "Errors"))
  expect error_rows(tab) == ["{error} 1"] and tab.bounding_box(css(".message")).height > 100.0
  expect not tab.overflows_horizontally(css("html"))
    and not tab.overflows_horizontally(css(".errors"))
}

test "however many errors there are, every report is counted in a row that can be reached" {
  (kinds, names) = (each(1, 25, 70), List.filled_by(70, at => "error {at.zero_pad(2)}"))
  var rng = random.new(1), errors: List<Text> = ["", " "], expected = List<Text>()
  counts = List.filled_by(kinds, _ => 1 + rng.below(3))
  for count in [3, 2, 1] {
    for at in 0..kinds {
      if counts[at] != count { continue }
      errors.append(List.filled(count, names[at]))
      expected.push("{names[at]} {count}")
    }
  }

  rng.shuffle(edit errors)
  tab = open_with(failing_with(errors))
  tab.click(role(:tab, "Errors"))
  var rows = error_rows(tab)
  while tab.is_visible("Next page") and tab.is_enabled("Next page") {
    tab.click("Next page")
    rows.append(error_rows(tab))
  }

  expect rows == expected + ["No error given 2"]
}
