// How a family's verdict works with the functions' own, and with the rest of the page.
import test_tabs { BrowserTab, css, role }
import ./fixture {
  click_verdict, family_field, group_sizes, judge_family, load_more, news_line, open_with,
  press_shortcut, question, show_listing, withdraw,
}
import ./rules/helpers { crash, library_crashes }

with test_tabs

fn settled(tab: BrowserTab) -> List<Text> { tab.texts(css(".bug:has([data-status=settled])")) }

fn open_frame_menu(tab: BrowserTab, title: Str, function: Str) {
  tab.click("Open {title}")
  tab.click("Stacks")
  tab.click(css(".stacks li:first-child .frame", showing: function))
}

// Gives three verdicts in any order.
fn open_judged(order: Str) -> BrowserTab {
  tab = open_with(library_crashes())
  for step in order.chars {
    match step {
      'a' => judge_family(tab, "sys.", "Bystander")
      'b' => judge_family(tab, "sys.list.", "Needs its caller")
      else => {
        title = if tab.is_visible("Open sys.abort") { "sys.abort" } else { "Only bystanders" }
        open_frame_menu(tab, title, "sys.abort")
        tab.click(role(:menuitemradio, "Culprit"))
      }
    }
  }

  tab
}

test "verdicts on families and functions give the same list in any order" {
  set_time_limit(2m)
  tab = open_judged(each("abc", "acb", "bac", "bca", "cab", "cba"))
  expect group_sizes(tab) == [
    "sys.abort 2",
    "app.chat 1",
    "app.feed 1",
    "sys.list.at ← app.chat 1",
    "sys.list.at ← app.photo 1",
    "system 1",
  ]
  expect settled(tab) == ["sys.abort"]
  show_listing(tab, "Verdicts")
  expect tab.texts(css(".families small"))
    == ["Family that decides 2 functions", "Family that decides 1 function"]
  press_shortcut(tab, "f")
  tab.type(family_field, "sys.")
  expect tab.texts(css(".members tbody tr")) == [
    "sys.abort Has its own verdict",
    "sys.free",
    "sys.list.at Goes by the family sys.list.",
    "sys.pool",
  ]
}

test "a function can go back to its family, or make the family's verdict its own" {
  tab = open_judged("abc")
  open_frame_menu(tab, "sys.abort", "sys.abort")
  expect tab.count(css(".decider")) == 0
  tab.click(role(:menuitemradio, "As its family"))
  expect group_sizes(tab)[..2] == ["app.feed 2", "Only bystanders 1"]
  expect tab.is_visible(role(:tab, "Verdicts 2"))
  expect news_line(tab) == "sys.abort now goes by its family. 2 reports regrouped."

  before = group_sizes(tab)
  open_frame_menu(tab, "Only bystanders", "sys.free")
  expect tab.texts(css("[role=menu] .decider")) == ["Family sys.: Bystander"]
  expect tab.name_of(css("[role=menu]")) == "Verdict on sys.free, which goes by the family “sys.”"
  expect tab.texts(css("[role=menu] [aria-checked=true]")) == ["As its family"]
  tab.click(role(:menuitemradio, "Bystander"))
  expect group_sizes(tab) == before and tab.is_visible(role(:tab, "Verdicts 3"))

  withdraw(tab, "Family sys.")
  expect group_sizes(tab) == [
    "sys.abort 2",
    "app.chat 1",
    "sys.list.at ← app.chat 1",
    "sys.list.at ← app.photo 1",
    "sys.pool 1",
    "system 1",
  ]
  expect settled(tab).is_empty()
}

test "culprits in a family are separate bugs that name it, even those that are loaded later" {
  tab = open_with(library_crashes())
  judge_family(tab, "sys.", "Bystander")
  judge_family(tab, "app.", "Culprit")
  expect settled(tab) == ["app.chat", "app.feed", "app.photo"]
  for title in settled(tab) {
    tab.click("Open {title}")
    expect tab.texts(css(".decider")) == ["The family app. decides {title}."]
  }

  tab.click("Back to the queue")
  expect question(tab) == "Is system the culprit?" and tab.count(css(".decider")) == 0
  press_shortcut(tab, "f")
  expect tab.value(family_field) == "system"
  tab.press("escape")
  click_verdict(tab, "Culprit")
  expect tab.texts(css(".result"))[0].starts_with("3 verdicts sorted 7 reports into 5 groups.")

  load_more(tab, [crash("jo", "1.0", "sys.lock app.poll main")])
  expect settled(tab).has("app.poll") and question(tab) == "No group is in doubt."
  tab.click("Sample app")
  expect tab.is_visible(role(:tab, "Verdicts 0"))
}

test "answering a group that its family settled makes the verdict its own" {
  tab = open_with(library_crashes())
  judge_family(tab, "sys.", "Culprit")
  tab.click("Open sys.free")
  click_verdict(tab, "Culprit")
  withdraw(tab, "Family sys.")
  expect settled(tab) == ["sys.free"]
}

test "the tree, the outline, the stacks and the forecasts go by families" {
  tab = open_with([crash("ann", "1.0", "sys.free feed sys.run net.read main")])
  judge_family(tab, "sys.", "Bystander")
  judge_family(tab, "net.", "Needs its caller")
  expect tab.texts(css(".node .code")) == ["net.read", "main"]
  expect tab.name_of(css(".node .ruling")) == "Needs its caller"
  expect tab.texts(css(".summary"))[1] == "Becomes net.read ← main"
  tab.click("Outline")
  expect tab.texts(css("[role=treeitem] .code")) == ["net.read"]
  tab.click("Stacks")
  expect tab.texts(css(".reached")) == ["sys.free", "feed"]
  expect tab.texts(css(".frame[data-verdict=bystander]")) == ["sys.free", "sys.run"]
}
