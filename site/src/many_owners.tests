// Under Notes, a note is quick to draw and leads to all its groups, however many those are.
import test_tabs { BrowserTab, css }
import ./fixture { add_note, click_verdict, judge_family, open_with, show_listing }
import ./rules/helpers { methods_in, screen_crashes }

with test_tabs

// A test's clock stands still while the page draws, so this counts what there is to draw. Chromium
// takes about a second for 30,000 of these elements.
fn expect_quick_to_draw(tab: BrowserTab) {
  expect 0 < tab.count(css(".all-notes *")) <= 1000 * tab.count(css(".all-notes .note"))
}

test "ten notes on 2,000 long signatures are quick to draw, at Undo and Redo too" {
  set_time_limit(5m)
  tab = open_with(screen_crashes(5000, 2000, methods_in("com.app.lib", 24)))
  for number in 0..10 { add_note(tab, "abort", "note {number}") }
  click_verdict(tab, "Bystander")
  judge_family(tab, "com.", "Needs its caller")
  show_listing(tab, "Notes")
  expect_quick_to_draw(tab)
  for step in ["Undo", "Redo"] {
    tab.click(step)
    expect_quick_to_draw(tab)
  }
}

test "what's drawn for a note doesn't grow with its groups, their functions or the names of those" {
  set_time_limit(5m)
  (groups, rest) =
    each((300, "main"), (10, methods_in("com.app.lib", 300)), (10, "com{".Outer".repeat(300)}"))

  tab = open_with(screen_crashes(groups, groups, rest))
  add_note(tab, "abort", "Ask Priya")
  click_verdict(tab, "Bystander")
  judge_family(tab, "com.", "Needs its caller")
  show_listing(tab, "Notes")
  expect_quick_to_draw(tab)
}
