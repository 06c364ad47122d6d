import test_tabs { css }
import ../fixture { click_verdict, crashes, open_with }

with test_tabs

test "each answer says what it would do to the group" {
  tab = open_with(crashes())
  expect tab.texts(css(".summary"))
    == ["Stays together", "Splits 3 ways, and joins 1 group", "Splits 3 ways"]
  widths = tab.bounding_boxes(css("[data-verdict=bystander] .parts span")).map(it => it.width)
  expect widths.map(width => (width / widths[2]).round()) == [3.0, 2.0, 1.0]

  tab.click("Open login")
  expect tab.texts(css(".summary")) == ["Stays together", "Becomes main", "Becomes login ← main"]
  click_verdict(tab, "Bystander")
  tab.click("Open feed")
  expect tab.texts(css(".summary"))[1] == "Joins main"
}

test "the question warns when its verdict reaches other groups" {
  tab = open_with(crashes())
  expect tab.count(css(".reach")) == 0
  click_verdict(tab, "Needs its caller")
  tab.click("Open feed")
  expect tab.texts(css(".reach")) == ["The verdict also applies to 1 other group."]
}

test "on a phone, each verdict's name fits its button, in the family dialog too" {
  tab = open_with(crashes())
  tab.resize(each(320, 360, 390), 800)
  expect not tab.overflows_horizontally(css(".verdict, .verdict strong"))
  tab.click("Judge a family…")
  expect not tab.overflows_horizontally(css(".choice, .choice strong"))
}
