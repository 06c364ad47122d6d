import test_tabs { css, wait }
import ../fixture { click_verdict, crashes, open_with, question }

with test_tabs

test "the bar gives each group its share of the reports, with the settled ones first" {
  tab = open_with(crashes())
  tab.click("Open login")
  click_verdict(tab, "Culprit")
  wait(1s)
  expect tab.texts(css(".legend li")) == ["Settled 7", "In doubt 9"]
  expect tab.texts(css(".tile")) == ["login", "free", "abort", "feed"]
  bar = tab.bounding_box(css(".tiles"))
  report = bar.width / 16.0
  expect tab.bounding_boxes(css(".tile"))
      .map(it => (((it.x - bar.x) / report).round(), (it.width / report).round()))
    == [(0.0, 7.0), (7.0, 6.0), (13.0, 2.0), (15.0, 1.0)]
}

test "a click on a tile opens its group" {
  tab = open_with(crashes())
  tab.click(css(".tile", text: "abort"))
  expect question(tab) == "Is abort the culprit?" and tab.texts(css(".tile.open")) == ["abort"]
}

test "reports that blame nobody are counted apart" {
  tab = open_with(crashes())
  for group in ["login", "main"] {
    tab.click("Open {group}")
    click_verdict(tab, "Bystander")
  }

  expect tab.texts(css(".legend li")) == ["Settled 0", "Nobody to blame 7", "In doubt 9"]
}
