import test_tabs { css, role, wait }
import ../fixture { click_verdict, crashes, open_with }
import ../rules/helpers { crash }
import ../rules/report { Report }

with test_tabs

test "the outline opens to any depth" {
  tab = open_with(crashes())
  tab.click("Outline")
  tab.click(css("[role=treeitem]", showing: "chat"))
  expect tab.texts(role(:treeitem)) == [
    "feed 2 installs · 3 reports · since 4.9",
    "chat 2 installs · 2 reports · since 4.10",
    "main 1 install · 1 report · since 5.0",
    "socket 1 install · 1 report · since 4.10",
    "photo 1 install · 1 report · since 4.11",
  ]
}

test "the chart counts an installation once on each release, and shows the quiet ones too" {
  tab = open_with(crashes())
  tab.click("Releases")
  expect tab.texts(css(".releases li")) == ["1 4.9", "2 4.10", "1 4.11", "1 5.0"]
  expect tab.bounding_boxes(css(".bar")).map(it => it.height) == [100.0, 200.0, 100.0, 100.0]
  tab.click("Open abort")
  expect tab.texts(css(".releases li")) == ["0 4.9", "1 4.10", "1 4.11", "0 5.0"]
}

test "the stacks show how far the blame has reached" {
  tab = open_with(crashes())
  click_verdict(tab, "Bystander")
  tab.click("Stacks")
  expect tab.texts(css(".stacks li")) == ["3 reports free ← feed ← main", "1 report feed ← main"]
  expect tab.texts(css(".reached")) == ["free", "feed", "feed"]
}

test "the commonest errors are named, and the rest are counted" {
  errors = ["SIGBUS", "SIGSEGV", "SIGILL", "SIGSEGV", "SIGILL", "SIGILL", ""]
  var reports = List<Report>()
  for at, error in errors {
    reports.push(Report { ..crash("phone{at}", "4.9", "free"), error })
  }

  expect open_with(reports).texts(css(".error")) == ["SIGILL", "SIGSEGV", "1 more"]
}

test "the keyboard can find out an error's whole text, and how many reports have it" {
  error = "NSInvalidArgumentException: unrecognized selector sent to instance"
  tab = open_with(["ann", "bo"].map(phone => Report { ..crash(phone, "4.9", "free"), error }))
  tab.focus("Called by")
  tab.press("shift+tab")
  wait(1s)
  expect tab.texts(role(:tooltip)) == ["{error} (2 reports)"]
}

test "the tree and the stacks count what they have no room for" {
  called = List.filled_by(22, at => crash("i{at}", "1.0", "free c{at}"))
  tab = open_with(called + [crash("i22", "1.0", "free")])
  (names, boxes) = (tab.texts(css(".node .name")), tab.bounding_boxes(css(".node")))
  expect names == ["No caller left", "c0", "c1", "c10", "c11", "c12", "17 small branches"]
  expect every at in 1..boxes.size { boxes[at - 1].y < boxes[at].y }
  tab.click("Stacks")
  expect tab.count(css(".stacks li")) == 20 and tab.texts(css(".rarer")) == ["And 3 rarer stacks."]
}

test "a group of only bystanders shows its whole stacks, and takes no verdict" {
  tab = open_with([crash("i0", "1.0", ""), crash("i1", "1.0", "free main")])
  expect tab.count(css(".verdict")) == 3 and tab.count(role(:switch)) == 1
  for _ in 0..2 { click_verdict(tab, "Bystander") }
  tab.click("Open Only bystanders")
  expect tab.texts(css(".trunk")) == ["The crash 2 reports"]
  expect tab.texts(css(".node .name")) == ["No caller left", "free", "main"]
  expect tab.count(css(".verdict")) == 0 and tab.count(role(:switch)) == 0
  tab.click("Stacks")
  expect tab.texts(css(".frames")) == ["This stack is empty.", "free ← main"]
}
