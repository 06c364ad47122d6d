import test_tabs { css, open_tab }
import ./fixture {
  ask_to_clear, bug_rows, clear_and_confirm, click_verdict, crashes, news_line, open_with, question,
  warns,
}
import ./rules/helpers { crash }

with test_tabs

test "the queue begins at the most installations, and not at the most reports" {
  tab = open_with(crashes())
  expect question(tab) == "Is free the culprit?"
  expect tab.texts(css(".figures dd")) == ["4", "6", "4.9"]
}

test "a culprit settles its group, and the queue moves on" {
  tab = open_with(crashes())
  click_verdict(tab, "Culprit")
  expect question(tab) == "Is abort the culprit?"
  expect tab.name_of(css(".bug[aria-label='Open free'] .mark")) == "Settled"
}

test "a bystander's reports go to its callers, and join a group that's already there" {
  tab = open_with(crashes())
  click_verdict(tab, "Bystander")
  expect bug_rows(tab) == [
    "1 feed 3 4 4.9", "2 abort 2 2 4.10", "3 chat 2 2 4.10", "4 photo 1 1 4.11", "5 login 1 7 4.9",
  ]
  expect news_line(tab) == "free is a bystander. 6 reports regrouped."
}

test "a function that needs its caller stays in the names of its successors" {
  tab = open_with(crashes())
  click_verdict(tab, "Needs its caller")
  expect bug_rows(tab)[..3]
    == ["1 abort 2 2 4.10", "2 free ← chat 2 2 4.10", "3 free ← feed 2 3 4.9"]
  tab.click("Open free ← chat")
  expect question(tab) == "Is chat the culprit?"
  tab.click("Back to the queue")
  expect question(tab) == "Is abort the culprit?"
}

test "when every function is a bystander, one group has every report" {
  tab = open_with(crashes())
  for _ in 0..8 { click_verdict(tab, "Bystander") }
  expect bug_rows(tab) == ["1 Only bystanders 8 16 4.9"]
  tab.click("Open Only bystanders")
  expect question(tab) == "Only bystanders were running."
}

test "the same verdicts in another order give the same ranks, and the same next question" {
  tab = open_with(crashes())
  answers = [("free", "Bystander"), ("login", "Needs its caller"), ("feed", "Culprit")]
  for (function, verdict) in each(answers.list(), answers.reversed()) {
    tab.click("Open {function}")
    click_verdict(tab, verdict)
  }

  expect bug_rows(tab) == [
    "1 feed 3 4 4.9",
    "2 abort 2 2 4.10",
    "3 chat 2 2 4.10",
    "4 photo 1 1 4.11",
    "5 login ← main 1 7 4.9",
  ]
  expect question(tab) == "Is abort the culprit?"
}

test "a verdict that already stands takes no step of Undo" {
  tab = open_with(crashes())
  click_verdict(tab, "Culprit")
  tab.click("Open free")
  click_verdict(tab, "Culprit")
  expect question(tab) == "Is abort the culprit?"
  tab.click("Undo")
  expect question(tab) == "Is free the culprit?" and tab.is_disabled("Undo")
}

test "an empty stack has a group, and a function with no caller left isn't asked about again" {
  tab = open_with([crash("ann", "4.9", ""), crash("bo", "4.9", "free")])
  click_verdict(tab, "Needs its caller")
  expect question(tab) == "No group is in doubt."
  expect bug_rows(tab) == ["1 Only bystanders 1 1 4.9", "2 free 1 1 4.9"]
  tab.click("Open free")
  expect question(tab) == "free has no caller left to blame."
}

test "a double click gives one verdict" {
  tab = open_with(crashes())
  tab.double_click("Culprit")
  expect question(tab) == "Is abort the culprit?"
}

test "clearing can be undone, and verdicts last through a reload" {
  tab = open_with(crashes())
  click_verdict(tab, "Culprit")
  clear_and_confirm(tab)
  expect question(tab) == "Is free the culprit?"
  tab.click("Undo")
  tab.reload()
  expect question(tab) == "Is abort the culprit?"
}

test "one stray click on Clear loses nothing, even once Undo's history has ended" {
  tab = open_with(crashes())
  click_verdict(tab, "Culprit")
  ask_to_clear(tab)
  tab.press("escape")
  tab.click("Sample app")
  tab.click("Your reports")
  expect tab.is_disabled("Undo") and question(tab) == "Is abort the culprit?"
}

test "the sample's verdicts and history are apart from your own" {
  tab = open_with(crashes())
  tab.click("Open abort")
  click_verdict(tab, "Bystander")
  tab.click("Sample app")
  expect bug_rows(tab)[1].starts_with("2 abort ") and tab.is_disabled("Undo")
}

test "two tabs keep each other's verdicts, and neither can undo over the other" {
  first = open_with(crashes())
  second = open_tab("/")
  click_verdict(first, "Culprit")
  click_verdict(second, "Culprit")
  expect question(first) == "Is feed the culprit?" and question(second) == question(first)
  expect first.is_disabled("Undo") and second.is_enabled("Undo")
}

test "when the browser can't save, the page says so and the work goes on" {
  tab = open_with(crashes())
  tab.set_storage_full(true)
  tab.type("New note", "Ask Priya")
  click_verdict(tab, "Bystander")
  expect question(tab) == "Is feed the culprit?" and tab.is_visible("Ask Priya")
  expect warns(tab)
}
