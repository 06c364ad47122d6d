// A note belongs with the reports of the group that it was written on, whenever those are loaded.
import random
import test_tabs { css, open_tab, role, wait }
import ../fixture {
  add_note, click_verdict, count_from, crashes, judge_family, load_more, noted_bugs, open_title,
  open_with, open_with_note, press_shortcut, remove_reports, shown_notes, stored_work, whereabouts,
  withdraw,
}
import ../rules/helpers { aging_crashes, crash, draw_reports, library_crashes }
import ../rules/verdicts { signature_of, title_of }

with test_tabs

test "a note on a split group shows on each successor, and says where it came from" {
  tab = open_with_note()
  expect shown_notes(tab) == ["Only on tablets"] and tab.value("New note") == ""
  expect not tab.has_text(css(".origin"), "Inherited from")
  click_verdict(tab, "Bystander")
  tab.reload()
  expect noted_bugs(tab) == ["feed", "chat", "photo"]
  tab.click("Open photo")
  expect shown_notes(tab) == ["Only on tablets"]
  expect tab.has_text(css(".origin"), "Inherited from free")
  tab.click("Open login")
  expect shown_notes(tab).is_empty()
}

test "a note reaches a successor whose first report is loaded after the split" {
  tab = open_with_note()
  click_verdict(tab, "Needs its caller")
  load_more(tab, [crash("jo", "5.0", "free poll main"), crash("kit", "5.0", "poll main")])
  expect noted_bugs(tab) == ["free ← chat", "free ← feed", "free ← poll", "free ← photo"]
}

test "a note finds its reports again, though their group split while they were removed" {
  tab = open_with_note()
  remove_reports(tab)
  load_more(tab, [crash("jo", "5.0", "abort free poll")])
  tab.click(css(".face", showing: "free"))
  tab.click(role(:menuitemradio, "Bystander"))
  load_more(tab, crashes())
  expect noted_bugs(tab) == ["feed", "chat", "photo"]
}

test "a note knows its later reports by the families of its time" {
  tab = open_with(library_crashes())
  judge_family(tab, "sys.", "Bystander")
  add_note(tab, "app.chat", "Ask the server team")
  withdraw(tab, "Family sys.")
  tab.reload()
  load_more(tab, [
    crash("jo", "1.0", "sys.lock app.chat main"),
    crash("kim", "1.0", "sys.wait app.feed main"),
  ])
  expect noted_bugs(tab) == ["sys.free", "sys.list.at", "sys.lock"]
  for title in ["sys.abort", "sys.wait", "system"] {
    tab.click("Open {title}")
    expect shown_notes(tab).is_empty() and tab.count(css(".fold")) == 0
  }
}

// Notes go by all the loaded reports, so choosing a release never moves or loses one.
test "a note follows the reports that aren't counted, though only listed groups are named" {
  tab = open_with(aging_crashes())
  count_from(tab, "4.10")
  add_note(tab, "free", "Heap damage")
  click_verdict(tab, "Bystander")
  expect noted_bugs(tab) == ["chat"] and whereabouts(tab) == ["Now on chat"]
  count_from(tab, "All releases")
  expect noted_bugs(tab) == ["feed", "chat"] and whereabouts(tab) == ["Now on feed chat"]
}

test "after any loads, removals and verdicts, a note is with every report of its group" {
  set_time_limit(5m)
  var rng = random.new(each(1, 2, 3, 4)), loaded = draw_reports(edit rng)
  (tab, other) = (open_with(loaded), open_tab("/"))
  press_shortcut(tab, "{1 + rng.below(3)}")
  (title, earlier) = (open_title(tab), stored_work(tab).verdicts())
  tab.type("New note", "Ask Priya")
  tab.press("enter")
  for _ in 0..12 {
    actor = if rng.chance(0.5) { tab } else { other }
    if rng.chance(0.5) {
      for key in [if rng.chance(0.5) { "j" } else { "k" }, "{1 + rng.below(3)}"] {
        press_shortcut(actor, key)
      }
    } else {
      if rng.chance(0.3) {
        remove_reports(actor)
        loaded.clear()
      }

      more = draw_reports(edit rng)
      load_more(actor, more)
      loaded.append(more)
    }

    wait(10s)
    (shown, verdicts) = (noted_bugs(tab), stored_work(tab).verdicts())
    for report in loaded {
      if title_of(signature_of(report.stack, earlier)) == title {
        expect shown.has(title_of(signature_of(report.stack, verdicts)))
      }
    }
  }
}

test "a note that was saved without its verdicts goes by the function that failed" {
  tab = open_with([crash("ann", "4.9", "free feed")])
  note = `{"id":"1","text":"Ask Priya","written_at":"2027-01-01T00:00:00Z","written_on":["free"],"homes":[["feed"]]}`
  tab.store(:local, "triage", `{"own":{"verdicts":{"free":"bystander"},"notes":[` + note + "]}}")
  load_more(tab, [crash("bo", "4.9", "free chat"), crash("cy", "4.9", "login")])
  expect noted_bugs(tab) == ["chat", "feed"]
}

test "opening another tab doesn't end Undo" {
  tab = open_with([crash("ann", "4.9", "free feed")])
  tab.type("New note", "Ask Priya")
  press_shortcut(tab, "2")
  expect noted_bugs(open_tab("/")) == ["feed"] and tab.is_enabled("Undo")
}
