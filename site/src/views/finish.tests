import test_tabs { css, open_tab }
import ../fixture { click_verdict, crashes, open_with, question }

with test_tabs

test "an empty queue sums up the work, and your own reports get no score" {
  tab = open_with(crashes())
  click_verdict(tab, "Bystander")
  for _ in 0..5 { click_verdict(tab, "Culprit") }
  expect tab.texts(css(".result"))
    == ["6 verdicts sorted 16 reports into 5 groups. Open any of them to think again."]
  expect tab.count(css(".finish h3")) == 0
  tab.click("Open chat")
  expect question(tab) == "chat is the culprit."
}

// Only the system's memory kills have a top function all to themselves.
test "blaming every top function in the sample isolates just one bug" {
  tab = open_tab("/")
  for _ in 0..9 { click_verdict(tab, "Culprit") }
  expect tab.texts(css(".finish h3"))
    == ["You isolated 1 of the 17 bugs that were planted in the sample."]
  expect tab.count(css(".missed")) == 16
  tab.click("Review CFRunLoopRun")
  expect question(tab) == "CFRunLoopRun is the culprit."
}
