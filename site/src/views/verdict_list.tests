import test_tabs { BrowserTab, css, role }
import ../fixture {
  bug_rows, choose, clear_and_confirm, click_verdict, crashes, family_field, group_sizes,
  judge_family, load_more, open_with, question, show_listing,
}
import ../rules/helpers { crash, library_crashes }

with test_tabs

test "a verdict can be changed, and withdrawing it brings the old groups back" {
  tab = open_with(crashes())
  before = bug_rows(tab)
  click_verdict(tab, "Bystander")
  tab.click(role(:tab, "Verdicts 1"))
  tab.click("free: Bystander")
  tab.click(role(:menuitemradio, "Culprit"))
  expect tab.texts(css(".rulings tbody tr")) == ["free Culprit"]
  expect question(tab) == "Is abort the culprit?"

  tab.click("free: Culprit")
  tab.click(role(:menuitemradio, "No verdict"))
  expect tab.is_visible("Nothing has been judged yet.")
  tab.click(role(:tab, "Bugs 4"))
  expect bug_rows(tab) == before and question(tab) == "Is free the culprit?"
}

fn rulings(tab: BrowserTab) -> List<Text> { tab.texts(css(".rulings tbody tr")) }

test "families come first, in code point order, however the functions are sorted" {
  tab = open_with(library_crashes())
  for title in ["sys.abort", "system"] {
    tab.click("Open {title}")
    click_verdict(tab, "Culprit")
  }

  for text in ["sys.list.", "app.", "sys.", "Z"] { judge_family(tab, text, "Bystander") }
  tab.click(role(:tab, "Verdicts 6"))
  tab.click("Function")
  expect rulings(tab) == [
    "Z Family that decides 0 functions Bystander",
    "app. Family that decides 3 functions Bystander",
    "sys. Family that decides 2 functions Bystander",
    "sys.list. Family that decides 1 function Bystander",
    "system Culprit",
    "sys.abort Culprit",
  ]

  for (words, found) in [("sys.", 3), ("list", 1), ("abort", 1)] {
    tab.type("Find a function", words)
    expect rulings(tab).size == found and rulings(tab).all(it => it.contains(words))
  }
}

test "a family that matches nothing is listed once, and is cleared with the other verdicts" {
  tab = open_with(library_crashes())
  show_listing(tab, "Verdicts")
  for verdict in ["Bystander", "Culprit"] {
    tab.click(css(".finder > button"))
    expect tab.value(family_field) == ""
    tab.type(family_field, "net.")
    choose(tab, verdict)
    expect rulings(tab) == ["net. Family that decides 0 functions {verdict}"]
  }

  clear_and_confirm(tab)
  expect tab.is_visible("Nothing has been judged yet.")
  tab.click("Undo")
  expect rulings(tab) == ["net. Family that decides 0 functions Culprit"]
}

test "a family's verdict can be changed and withdrawn, a step at a time" {
  tab = open_with(library_crashes())
  judge_family(tab, "sys.", "Bystander")
  show_listing(tab, "Verdicts")
  tab.click("Family sys.: Bystander")
  tab.click(role(:menuitemradio, "Needs its caller"))
  expect tab.is_visible(role(:tab, "Bugs 7"))
  tab.click("Family sys.: Needs its caller")
  tab.click(role(:menuitemradio, "No verdict"))
  expect tab.is_visible(role(:tab, "Bugs 4")) and tab.is_visible(role(:tab, "Verdicts 0"))
  tab.click("Undo")
  expect tab.is_visible("Family sys.: Needs its caller")
}

test "a family and a function of the same name are two verdicts" {
  tab = open_with(library_crashes())
  judge_family(tab, "sys.free", "Bystander")
  tab.click("Stacks")
  tab.click("Open sys.pool")
  tab.click(css(".frame", showing: "sys.free"))
  tab.click(role(:menuitemradio, "Culprit"))
  expect group_sizes(tab)[0] == "sys.free 3"
  expect tab.name_of(css(".bug[aria-label='Open sys.free'] .mark")) == "Settled"
  show_listing(tab, "Verdicts")
  expect rulings(tab) == ["sys.free Family that decides 0 functions Bystander", "sys.free Culprit"]
  expect tab.is_visible("Family sys.free: Bystander") and tab.is_visible("sys.free: Culprit")

  load_more(tab, [crash("jo", "1.0", "sys.freeze app.feed main")])
  expect rulings(tab)[0] == "sys.free Family that decides 1 function Bystander"
  show_listing(tab, "Bugs")
  expect group_sizes(tab).has("app.feed 1")
}

test "thirty families come in pages that fit a phone, and the search finds one from any page" {
  tab = open_with(library_crashes())
  tab.resize(360, 640)
  families = List.filled_by(30, at => "\"com.example.library{at.zero_pad(2)}.\":\"with_caller\"")
  tab.store(:local, "triage", `{"own":{"families":{` + families.join(",") + "}}}")
  show_listing(tab, "Verdicts")
  expect rulings(tab).size == 25
  expect not tab.overflows_horizontally(css(".families"))
    and not tab.overflows_horizontally(css(".tables"))
  tab.click("Next page")
  expect rulings(tab).size == 5
  tab.type("Find a function", "library03")
  expect tab.texts(css(".families .family-name")) == ["com.example.library03."]
}
