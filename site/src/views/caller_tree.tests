import test_tabs { BoundingBox, css, role }
import ../fixture { bug_rows, crashes, judge_family, open_with, question }
import ../rules/helpers { crash }

with test_tabs

// The browser rounds a percentage to a 64th of a pixel.
fn meet(a: F64, b: F64) -> Bool { (a - b).abs() < 0.1 }

test "each caller shows its own installations and its first release" {
  tab = open_with(crashes())
  expect tab.texts(css(".trunk")) == ["free 6 reports"]
  expect tab.texts(css(".node[data-column='0']")) == [
    "feed 2 installs · since 4.9",
    "chat 2 installs · since 4.10",
    "photo 1 install · since 4.11",
  ]
  expect tab.texts(css(".node[data-column='1'][data-limb='1']"))
    == ["main 1 install · since 5.0", "socket 1 install · since 4.10"]
}

test "a ribbon leaves the trunk as thick as its reports, and ends at its box" {
  tab = open_with(crashes())
  (trunk, feed) = (tab.bounding_box(css(".trunk")), tab.bounding_boxes(css(".node"))[0])
  ribbon = tab.bounding_boxes(css(".tree > svg path"))[0]
  expect meet(feed.height, trunk.height * 3.0 / 6.0)
  expect meet(ribbon.y, feed.y) and meet(ribbon.y + ribbon.height, trunk.y + trunk.height / 2.0)
  expect meet(ribbon.x, trunk.x + trunk.width) and meet(ribbon.x + ribbon.width, feed.x)
}

test "a caller can be judged from the tree, and a bystander is then hidden until it's asked for" {
  tab = open_with(crashes())
  tab.click(css(".face", showing: "chat"))
  tab.click(role(:menuitemradio, "Bystander"))
  expect question(tab) == "Is free the culprit?" and bug_rows(tab)[0] == "1 free 4 6 4.9"
  expect tab.texts(css(".node[data-column='0'] .code")) == ["feed", "main", "photo", "socket"]
  tab.click("Show bystanders")
  expect tab.texts(css(".node[data-column='0'] .code")) == ["feed", "chat", "photo"]
}

test "the question comes with a clue from the callers" {
  expect open_with(crashes()).texts(css(".clue"))
    == ["Its 3 callers began to crash in 3 different releases, which suggests several bugs."]
}

test "a long name loses its package, and keeps it in its tooltip" {
  tab = open_with([crash("ann", "4.9", "free com.example.feed.Timeline.load(Timeline.kt)")])
  expect tab.texts(css(".node .code")) == ["Timeline.load"]
  expect tab.attribute(css(".face"), "title") == "com.example.feed.Timeline.load(Timeline.kt)"
}

test "callers whose names are alike can be told apart" {
  callers = [
    "Murmur.Feed.tableView(_:cellForRowAt:)",
    "Murmur.Feed.tableView(_:didSelectRowAt:)",
    "com.murmur.chat.Adapter.bind",
    "com.murmur.feed.Adapter.bind",
    "github.com/murmur/feed.(*Cache).Evict",
    "github.com/murmur/feed.(*Store).Load",
  ]
  tab = open_with(callers.map(caller => crash("ann", "4.9", "free {caller}")))
  expect tab.texts(css(".node .code")) == [
    "tableView(_:cellForRowAt:)",
    "tableView(_:didSelectRowAt:)",
    "chat.Adapter.bind",
    "feed.Adapter.bind",
    "(*Cache).Evict",
    "(*Store).Load",
  ]
}

test "a tall box also gives its reports, which explains a crash loop's thick ribbon" {
  tab = open_with(crashes())
  tab.click("Open login")
  expect tab.texts(css(".node")) == ["main 1 install · since 4.9 7 reports"]
}

test "long names that only differ at one end show both ends" {
  (width, height) = each((1400, 900), (360, 800))
  callers: List<Text> = [
    "NotificationPreferencesViewController.load",
    "NotificationPreferencesViewController.save",
    "SubscriptionPreferencesViewController.load",
  ]
  tab = open_with(callers.map(caller => crash("ann", "1.0", "free {caller} main")))
  tab.resize(width, height)
  expect tab.texts(css(".node[data-column='0'] .code")) == callers
  expect not tab.overflows_horizontally(css(".node .code"))
  expect tab.texts(css("[data-column='0'] .ending")) == ["ller.load", "ller.save", "ller.load"]

  // Each beginning has room for four letters and the ellipsis.
  letter = tab.bounding_boxes(css("[data-column='0'] .ending"))[0].width / 9.0
  expect tab.bounding_boxes(css("[data-column='0'] .beginning")).all(it => it.width >= 5.0 * letter)
}

fn is_inside(inner: BoundingBox, outer: BoundingBox) -> Bool {
  inner.x >= outer.x
    and inner.x + inner.width <= outer.x + outer.width
    and inner.y >= outer.y
    and inner.y + inner.height <= outer.y + outer.height
}

test "no name runs out of its box, whatever its length, its script or the window" {
  set_time_limit(5m)
  letters = each("Wide", "io.x", "Экран", "通知設定")
  names = [1, 4, 5, 6, 10, 11, 80].map(times => "{letters.repeat(times)}.load")
  tab = open_with(names.flat_map(it => [crash("ann", "1.0", "free {it}"), crash("bo", "1.0", it)]))

  // A verdict's icon takes room from the name.
  judge_family(tab, letters, "Culprit")
  for width in [360, 1400] {
    tab.resize(width, 900)
    tab.click("Open free")
    expect tab.count(css(".node .ruling")) == names.size
    expect not tab.overflows_horizontally(css(".node .code"))
    for name in names {
      tab.click("Open {name}")
      expect is_inside(tab.bounding_box(css(".trunk .code")), tab.bounding_box(css(".trunk")))
    }
  }
}
