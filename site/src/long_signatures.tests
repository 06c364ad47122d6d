// However long a signature is, the right column stays usable.
import test_tabs { BrowserTab, css }
import ./fixture { download, judge_family, open_with, withdraw }
import ./rules/helpers { crash, methods_in }

with test_tabs

// From the top down, each part is in the window and clear of the one before it.
fn expect_usable(tab: BrowserTab, window_height: Int) {
  var bottom = 0.0
  for part in [
    ".news",
    ".ledger [role=tablist]",
    ".ledger input",
    ".bugs",
    ".ledger .pages",
    ".group-notes h3",
    "#note",
  ] {
    box = tab.bounding_box(css(part))
    expect box.y >= bottom
    bottom = box.y + box.height
  }

  expect bottom <= F64(window_height)
  expect tab.bounding_box(css(".bugs")).height >= 100.0
}

test "forty signatures of 26 functions can be told apart, downloaded whole and taken apart again" {
  set_time_limit(2m)
  (width, height) = each((1366, 650), (1440, 790))
  rest = "{methods_in("androidx.recyclerview.widget", 24)} main"
  tab = open_with(List.filled_by(40, at => {
    crash("i{at}", "1.0", "com.example.social.feed.Screen{at}.load {rest}")
  }))

  tab.resize(width, height)
  for family in ["androidx.", "com."] { judge_family(tab, family, "Needs its caller") }
  expect_usable(tab, height)
  expect tab.texts(css(".bug"))[0] == "com.example.social.feed.Screen0.load ← (24 more) ← main"
  first_page = tab.texts(css(".bug"))
  tab.click("Next page")
  expect Set.of(first_page + tab.texts(css(".bug"))).size == 40
  tab.click(css(".bug", showing: "Screen9.load"))
  expect tab.has_text(css("#question"), "Screen9.load ← {rest.replace(" ", " ← ")}")
  expect download(tab).lines().count(it => it.split_text(" ← ").list().size == 26) == 40

  withdraw(tab, "Family com.")
  expect tab.texts(css(".bug"))[0] == "com.example.social.feed.Screen0.load"
  expect tab.texts(css(".ledger [role=tab]"))[0] == "Bugs 40"
}

// A signature can be long by its number of functions, or by one function's name.
fn stack_of(shape: Str) -> Text {
  match shape {
    "short" => "app.feed"
    "deep" => methods_in("app.library", 200)
    "dotted" => "app{".Outer".repeat(300)}"
    else => "app.{"Vector".repeat(300)}"
  }
}

test "no signature, and no amount of notes on it, crowds out the list or the note field" {
  set_time_limit(5m)
  stack = stack_of(each("short", "deep", "dotted", "unbroken"))
  tab = open_with(List.filled_by(30, at => crash("i{at}", "1.0", "{stack} screen{at}")))
  tab.resize(1366, 650)
  judge_family(tab, "app", "Needs its caller")
  expect_usable(tab, 650)

  // The warning, the news of a note, the notes and the typing all take room from the list.
  tab.set_storage_full(true)
  for number in 0..4 {
    tab.paste("New note", "note {number}")
    tab.press("enter")
  }

  tab.paste("New note", "and so on ".repeat(60))
  for (width, height) in [(1366, 650), (1024, 700), (1440, 790)] {
    tab.resize(width, height)
    expect_usable(tab, height)
  }
}

test "signatures that only differ in the middle can be told apart in the list" {
  (above, below) = (methods_in("app.upper", 5), methods_in("app.lower", 5))
  tab = open_with(["app.feed", "app.chat"].map(it => crash(it, "1.0", "{above} {it} {below} main")))
  judge_family(tab, "app.", "Needs its caller")
  expect tab.texts(css(".bug")) == [
    "app.upper.Class0.method ← (4 more) ← app.chat ← (5 more) ← main",
    "app.upper.Class0.method ← (4 more) ← app.feed ← (5 more) ← main",
  ]
}

test "a signature is whole up to 120 bytes, and a longer one is still found by what it leaves out" {
  (fits, too_long) = ("a".repeat(93), "a".repeat(94))
  stacks: List<Text> = ["{fits} mid1 mid2 main", "{too_long} mid1 mid2 main", "login"]
  tab = open_with(List.filled_by(3, at => crash("i{at}", "1.0", stacks[at])))
  for family in ["a", "mid"] { judge_family(tab, family, "Needs its caller") }
  tab.type("Find a function", "mid2")
  found = tab.texts(css(".bug"))
  expect found == ["{fits} ← mid1 ← mid2 ← main", "{too_long} ← (2 more) ← main"]
  expect found[0].size == 120
  tab.click("Open {too_long} ← mid1 ← mid2 ← main")
  expect tab.has_text(css("#question"), "This is the group of these 4 functions:")
  expect tab.texts(css(".decider")).last() == "The family mid decides 2 of its functions."
}
