# Reviews

## 2027-01-09, at c0f1420

I built the site, and drove it in Chromium with real clicks and keys.

- The list, its figures, the releases on offer and the marks for notes agreed with a separate model over 750 random moves: verdicts, families, Count from, notes, Undo, Redo, loading and reloads. The stacks included empty and recursive ones.
- I found nothing wrong with names such as `__proto__`, files that are cut short or malformed, repeats, very long release numbers, 300 releases at 360 pixels, a double click on Delete, Enter held down or ending an IME's word, keys in menus and dialogs, or leaving the page and coming back.
- I also tried two tabs, a full storage, 100,000 reports and stacks of 5,000 functions.

### Bugs

**1. Once the warning about a failed save is dismissed, later saves fail without a word, and the work is lost.**

Load 5,000 reports, where report `i` has the installation `i{i}`, the release 1.0 and the stack `abort`, `com.app.Screen{i % 2000}.load`, `main`. Add 100 notes to `abort`, and make it a bystander. That fills the storage, and the page says "Your changes couldn't be saved on this device." Click Dismiss. Add another note, answer Culprit three times, and reload.

- Right: each of those four changes is saved, or the page says that it wasn't. README.md says "If a save fails, the page says so."
- Seen: the page said "The note was added to com.app.Screen0.load." and "com.app.Screen0.load is a culprit.", with no warning, and showed 4 verdicts and 101 notes. After the reload it had 0 verdicts and 100 notes.

It doesn't take 100 notes. With the reports and steps of bug 2, four notes fill the storage, and the same happened.

**2. Opening Notes freezes the page for minutes, after a family verdict that makes long signatures.**

Load 5,000 reports, where report `i` has the installation `i{i}` and a stack of 26 functions: `abort`, `com.app.Screen{i % 2000}.load`, and then `com.app.lib.Class0.method` to `com.app.lib.Class23.method`. Add 10 notes to `abort`, and make it a bystander. Press F, and give the family `com.` Needs its caller, which leaves 2,000 groups. Click the Notes tab.

- Right: the notes show within a few seconds. These are fewer reports and notes than README.md times, with as many groups, and the verdict itself took 1.3 seconds.
- Seen: the page froze for 94 seconds. With 1 note it took 5 seconds, and with 3 it took 16. With 20 it hadn't come back after 280 seconds, when I closed it. With 4 notes or more the save has failed too, so closing the frozen tab loses the verdict.

With 20,000 reports whose stacks all differ, one note was enough for 61 seconds. With 100,000, and Notes already showing, the family verdict crashed the tab.

**3. A yes to clearing the sample can clear your own verdicts and notes instead.**

Load the ticket's nine reports, add a note and give a verdict. Switch to Sample app, give a verdict there, and choose "Clear verdicts and notes…". Leave the question open, and in a second tab click Your reports. Go back to the first tab, and click Clear.

- Right: the sample's work is cleared, since that's what was asked about, or else nothing is. README.md says that the sample's work is kept apart from yours.
- Seen: your own verdict and note were cleared, and the sample's verdict stayed. The page behind the question had switched to Your reports, but the question doesn't say whose work it means. Undo is offered straight away, but after a click on Sample app and back, the work was gone for good.

### For the owner to decide

I saw each of these. README.md names the first four.

- **Choosing a release can end Redo or Undo,** which the ticket says it doesn't. With the nine reports, answer Culprit, undo it, half-type a note on `free` and choose 4.10: the note is added, and Redo is gone. If the half-typed note is in another tab and its group isn't listed any more, the tab that chose loses Undo.
- **The storage can fill early, and there's no export to fall back on.** Four short notes fill it in bug 2's case. So do 100 notes on 2,000 groups with names like bug 1's, which is a size that README.md gives times for.
- **An inherited note misses later successors,** though SPEC.md says that notes on a split group stay reachable from its successors. Load `abort free feed` and `free chat`, write a note on `abort`, and make `abort` and then `free` bystanders. `chat` has the note folded away, but `photo`, from a `free photo` that's loaded afterward, doesn't have it at all.
- **Two callers can look the same in the tree, even 1,400 pixels wide.** `NotificationPreferencesViewController.load` and `.save` both read "NotificationPreference…", so it's easy to judge the wrong one.
- **Saved work that can't be read vanishes without a word.** I cut the saved text short by hand. The page opened with no verdicts, no notes and no message, and the next verdict replaced the text. A copy stays under `triage.unread`, which the page never mentions.
- **The Stacks tab is slow on stack overflows.** With 25 different stacks it took 1.7 seconds at 1,024 functions each, and 8 at 5,000.

I didn't try two tabs saving within milliseconds, a killed browser, or work saved by older versions.

## 2027-01-09, a second review, at c8b3cf0

I drove the released site in Chromium, and looked where the first review didn't. The code hasn't changed since, and I didn't repeat its three bugs.

- The tree, the Outline's first level, the counts under Stacks, Releases and Errors, and the forecasts agreed with a separate model on 109 random groups, with a release chosen. The one exception was a forecast, which is below.
- I found nothing wrong with Objective-C, C++ and non-Latin names, code point order with emoji, the search, sorting by Since, pages of families, odd JSON, a dropped folder or UTF-16 file, loading the downloaded sample, other keyboard layouts, 250 Undos, or closing a frozen tab that has a half-typed note.
- The page warns when its storage is blocked, and when there's no room for reports. Work that was saved by 53f20ac, 81a60b1 and 1c33109 opens.
- Nothing took over 5 seconds with 10,000 stacks of 202 functions, 4,000 stack overflows, or 20,000 stacks of raw addresses.

### Bug

**1. A long signature pushes the bug list, and the Bugs, Verdicts and Notes tabs, out of sight.**

Make the window 1366 by 650, as on a small laptop. Load 40 reports, where report `i` has the installation `i{i}` and a stack of 26 functions: `com.example.social.feed.Screen{i}.load`, then `androidx.recyclerview.widget.Class0.method` to `androidx.recyclerview.widget.Class23.method`, and `main`. Give the families `androidx.` and `com.` Needs its caller.

- Right: the ranked list can still be read, if only by scrolling, since it's what SPEC.md says the page yields. Verdicts can still be clicked, since that's where a family is withdrawn.
- Seen: the heading "Notes on …" fills the whole right column. The list is 0 pixels high, the three tabs can't be seen, and the column has no scroll bar. The search field and the page buttons are drawn over the heading's words. At 1440 by 790 the list is 10 pixels high. All 40 groups have signatures as long. No work is lost.

### For the owner to decide

I saw each of these. README.md names the first three.

- **Two tabs can lose a change that's made 150 ms from another,** where README.md speaks of "a few milliseconds". With 20,000 reports in 500 groups and 100 notes, I had timers click Culprit in one window and Add note in another. At 0, 20, 50, 100 and 150 ms apart, the verdict or the note was lost with no warning. At 250 and 400 both were kept. I couldn't lose anything by working in one tab while the other sat idle, even with a half-typed note in it.
- **A note from the first version can drop out of the download.** At 53f20ac, load `free feed main`, `free chat main` and `free photo main`, make `free` a bystander, write "Fixed" on `photo`, and say that `photo` needs its caller. Today's page folds that note away as another group's, gives no bug a mark, and says "None of its reports is loaded", though its report is.
- **A killed browser lost its latest verdict without a word,** though it kept the reports that were loaded after that verdict.
- **In a recursion, "Called by" names functions that never call the one that's asked about.** Load `parse visit parse feed` in 1.0 and `parse visit parse chat` in 2.0, and say that `parse` needs its caller. Only `parse` calls `visit`, but its tree shows `chat` and `feed`, and the clue says "Its 2 callers began to crash in 2 different releases, which suggests several bugs."
- **A forecast misses a merge with a group that the same verdict renames.** Load `lock at feed` and `at lock feed`, say that `at` needs its caller, and open `lock`. Bystander reads "Becomes at ← feed" and not "Joins", but it merges the two groups. In the random run, one read "joins 4 groups" and joined 5.
- **After a click in the Outline, the keys 1, 2, 3, F, J, K, N and ? do nothing** until the focus leaves it. README.md turns down the Select for just that reason.
- **On a phone that's held sideways, the verdict buttons cover the question.** In the sample at 844 by 340, I answered three times, and "Is … the culprit?" never came into view. It takes a scroll by hand.
- **The releases 1.05 and 1.5 are taken as one.** A report from 1.05 is listed as since 1.5, and ranks as newer than one from 1.1.
- **The number of verdicts makes notes fill the storage too,** though README.md only names the groups that they reach. After 400 bystanders with names of about 60 characters, the 176th two-word note filled it, each on a single group. The page warned.
- **Long signatures slow every reload.** With 20,000 reports like those of the first review's bug 2, but in 20 groups, and 100 notes on `abort`, a reload took 1 second before the family's verdict and 7 after it. Loading one more report took 14.

README.md says that a tab from before families drops them when it saves. A development build of 81a60b1 didn't: it said that its own change couldn't be saved, and the family stayed.

I didn't try another browser, a real phone or a screen reader.
