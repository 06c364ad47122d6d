// A family's verdict treats notes as any verdict does.
import test_tabs { css, open_tab, role }
import ./fixture {
  add_note, choose, download, judge_family, load_more, noted_bugs, open_with, shown_notes,
  stored_work, withdraw,
}
import ./rules/helpers { crash, library_crashes }

with test_tabs

test "a half-typed note is added first, and follows its reports" {
  tab = open_with(library_crashes())
  tab.type("New note", "Heap damage")
  tab.click("Judge a family…")
  choose(tab, "Bystander")
  expect download(tab) == """
    1. app.chat (in doubt)
       2 installations, 2 reports, first seen in 1.0
       Note (from sys.free): Heap damage

    2. app.feed (in doubt)
       2 installations, 2 reports, first seen in 1.0
       Note (from sys.free): Heap damage

    3. Only bystanders (nobody to blame)
       1 installation, 1 report, first seen in 1.0
       Note (from sys.free): Heap damage

    4. app.photo (in doubt)
       1 installation, 1 report, first seen in 1.0

    5. system (in doubt)
       1 installation, 1 report, first seen in 1.0

    """
  tab.click("Undo")
  expect tab.is_visible(role(:tab, "Verdicts 0")) and noted_bugs(tab) == ["sys.free"]
  expect stored_work(tab).notes.map(it => it.homes) == [[["sys.free"]]]
}

test "a note knows its later reports by the families of its time" {
  tab = open_with(library_crashes())
  judge_family(tab, "sys.", "Bystander")
  add_note(tab, "app.chat", "Ask the server team")
  withdraw(tab, "Family sys.")
  tab.reload()
  load_more(tab, [
    crash("jo", "1.0", "sys.lock app.chat main"),
    crash("kim", "1.0", "sys.wait app.feed main"),
  ])
  expect noted_bugs(tab) == ["sys.free", "sys.list.at", "sys.lock"]
  for title in ["sys.abort", "sys.wait", "system"] {
    tab.click("Open {title}")
    expect shown_notes(tab).is_empty() and tab.count(css(".fold")) == 0
  }
}

test "if another tab's family splits their group, half-typed words reach each part" {
  tab = open_with(library_crashes())
  tab.click("Open sys.list.at")
  tab.type("New note", "Off by one")
  judge_family(open_tab("/"), "sys.", "Bystander")
  expect noted_bugs(tab) == ["app.chat", "app.photo"] and tab.value("New note") == ""
}
