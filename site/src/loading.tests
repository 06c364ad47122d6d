// A note belongs with the reports of the group that it was written on, whenever those are loaded.
import random
import test_tabs { open_tab, wait }
import ./fixture {
  load_more, noted_bugs, open_title, open_with, press_shortcut, remove_reports, stored_work,
}
import ./rules/helpers { crash, draw_reports }
import ./rules/verdicts { signature_of, title_of }

with test_tabs

test "after any loads, removals and verdicts, a note is with every report of its group" {
  set_time_limit(5m)
  var rng = random.new(each(1, 2, 3, 4)), loaded = draw_reports(edit rng)
  (tab, other) = (open_with(loaded), open_tab("/"))
  press_shortcut(tab, "{1 + rng.below(3)}")
  (title, earlier) = (open_title(tab), stored_work(tab).verdicts())
  tab.type("New note", "Ask Priya")
  tab.press("enter")
  for _ in 0..12 {
    actor = if rng.chance(0.5) { tab } else { other }
    if rng.chance(0.5) {
      for key in [if rng.chance(0.5) { "j" } else { "k" }, "{1 + rng.below(3)}"] {
        press_shortcut(actor, key)
      }
    } else {
      if rng.chance(0.3) {
        remove_reports(actor)
        loaded.clear()
      }

      more = draw_reports(edit rng)
      load_more(actor, more)
      loaded.append(more)
    }

    wait(10s)
    (shown, verdicts) = (noted_bugs(tab), stored_work(tab).verdicts())
    for report in loaded {
      if title_of(signature_of(report.stack, earlier)) == title {
        expect shown.has(title_of(signature_of(report.stack, verdicts)))
      }
    }
  }
}

test "a note that was saved without its verdicts goes by the function that failed" {
  tab = open_with([crash("ann", "4.9", "free feed")])
  note = `{"id":"1","text":"Ask Priya","written_at":"2027-01-01T00:00:00Z","written_on":["free"],"homes":[["feed"]]}`
  tab.store(:local, "triage", `{"own":{"verdicts":{"free":"bystander"},"notes":[` + note + "]}}")
  load_more(tab, [crash("bo", "4.9", "free chat"), crash("cy", "4.9", "login")])
  expect noted_bugs(tab) == ["chat", "feed"]
}

test "opening another tab doesn't end Undo" {
  tab = open_with([crash("ann", "4.9", "free feed")])
  tab.type("New note", "Ask Priya")
  press_shortcut(tab, "2")
  expect noted_bugs(open_tab("/")) == ["feed"] and tab.is_enabled("Undo")
}
