import test_tabs { css, open_tab }
import ./fixture { crashes, open_with }
import ./sample/sample

with test_tabs

test "the sample opens grouped by top function, with each installation counted once" {
  reports =
    sample.plant_bugs().flat_map(bug => bug.reports).filter(it => it.stack[0] == "objc_msgSend")
  phones = Set.of(reports.map(it => it.installation))
  tab = open_tab("/")
  expect tab.texts(css(".bugs tbody td"))[..5]
    == ["1", "objc_msgSend", phones.size.with_commas(), reports.size.with_commas(), "4.8"]
}

test "the page fits a phone, and opening a bug scrolls to its question" {
  tab = open_tab("/")
  tab.resize(390, 800)
  expect not tab.overflows_horizontally(css("html"))
    and not tab.overflows_horizontally(css(".bugs"))
  tab.click("Open Quote.measure")
  expect 0.0 <= tab.bounding_box(css(".bench h2")).y < 400.0
}

test "no tooltip is for the mouse alone" {
  tab = open_tab("/")
  tab.press("2")
  tab.click(
    css(
      "[role=tab]",
      showing: each("Called by", "Outline", "Stacks", "Releases", "Errors", "Verdicts"),
    )
  )
  expect tab.count(css("[data-tip]")) > 0
  expect tab.texts(css("[data-tip]:not(button):not([tabindex='0'])")).is_empty()
}

test "random steps never break the page" {
  set_time_limit(2m)
  open_with(crashes()).run_random_steps(150)
}
