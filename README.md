# Blame the Right Frame

A crash triage queue. Grouping crash reports by their top function lumps unrelated bugs under shared helpers such as `abort`. This page shows the largest doubtful group as a tree of its callers, and asks one question about its leading function. Each answer regroups the reports at once, and what's left at the end is a ranked bug list.

It runs in the browser, with no server. It's written in Stet, whose pages are experimental, and has only been tried in Chromium.

    stet run --watch    # serves it at http://127.0.0.1:8080, with Node 22.15 or later
    stet prove          # proves the claims
    stet test           # runs the tests, many of them in Chromium
    stet release        # writes the site to site/dist

## Using it

It opens on 5,084 made-up reports from a social app, with 17 bugs planted in them. When the queue is empty, it tells you how many you isolated.

| Key | Verdict | What it does |
|-|-|-|
| 1 | Culprit | Settles the group as one bug. |
| 2 | Bystander | Passes over the function, so each report goes to its caller's group. |
| 3 | Needs its caller | Joins the function to its caller, as in `Array.subscript ← Poll.showWinner`. |

Press `F` to judge a whole family at once, such as every function whose name begins with `sys.`. The dialog shows which functions match, and what each verdict would do.

**Count from,** at the top, leaves the reports from older releases out of the figures, so that a bug that was fixed long ago doesn't rank by its old crashes.

Click a caller in the tree to judge it out of turn, or any bug to open it. Verdicts can be changed, withdrawn or undone, and the bug list can be downloaded with its notes. Press `?` for advice and the other keys.

To triage your own crashes, choose **Your reports** and drop in files with one report on each line. The stack begins with the function that failed, `error` is optional, and a release is numbers with dots between them.

    {"id": "r1", "installation": "phone-7", "release": "4.10", "error": "SIGABRT", "stack": ["abort", "Feed.load", "main"]}

With 20,000 reports of 26 functions each, loading took about 1.5 seconds. With 100 notes as well, a verdict took 0.2 to 0.5 seconds, the most when every note had reached 2,000 groups. One that merged all the reports into a single group took up to 0.9. Choosing a release took 0.1 to 0.4 seconds.

With 30 families that pass over the top 12 to 20 functions of every stack, a verdict took 0.4 to 0.8 seconds, which is about what it takes if those functions are judged one by one. One that split the reports into thousands of groups took about 1. A key in the dialog took about 50 ms. Its figures are counted between keys, so they can read "Counting…" for about half a second.

With 5,000 reports, and ten notes that are each on 2,000 signatures of 25 functions, Notes opened in 0.2 seconds. With that showing, Undo and Redo of the verdict that made those signatures took up to 0.8. With 100 such notes it opened as quickly, but that verdict and its Redo took 5 to 7 seconds.

## The storage's limits

Reports, verdicts, notes and the chosen release are kept in this browser alone, and the sample's are apart from yours.

- Verdicts and notes can't be exported and read back in, so clearing the browser's data for the site loses them.
- If two tabs save at nearly the same moment, one change can be lost without a warning. With many reports the gap can be longer than a few milliseconds: with 20,000 it was up to 150.
- A browser that's killed can lose its last minute of saves.
- Verdicts and notes have about 5 MB, and a note takes more of it for each group that it reaches. The more verdicts there are, and the longer the signatures, the sooner notes fill it. Long signatures also slow a reload.
- If a save fails, a strip along the top of the window says so until every change is saved. It can't be dismissed, and you can go on working and download the bug list. Verdicts and notes, reports, the chosen release and the choice between the sample and your reports are saved apart, each with the next change of its kind. **Try again** saves them all.
- If another tab saves verdicts or notes while this one's are unsaved, this one can't save its own any more, and goes on warning until it's reloaded. So it is with the chosen release.
- Saved work that can't be read opens as blank, with no message.
- A tab that still runs a version from before families refuses to save over them, and says that its change couldn't be saved.

## The rules, and what's proved

A report's *signature* is the functions that it's blamed on, such as `Array.subscript ← Poll.showWinner`, and reports are grouped by it. A report is *counted* if it's from the release that's chosen under Count from, or a later one.

These rules are proved of the functions in site/src/rules, for every call that returns. What the page gives those functions, and how it draws and saves their answers, is only tested. Reading a file is only tested too, and so is reading a release's numbers, which puts 4.9 before 4.10.

- **Every counted report sits in exactly one group,** even if its stack is empty or all bystanders. Under All releases that's every report. A group has all the counted reports with its signature, and no others.
- **A group's installations and reports are just those from the chosen release onward,** and a group with none isn't listed.
- **A group's first release doesn't depend on the choice.** It's the oldest among all its loaded reports, so an old bug can't pass for a new one. The same rule for a caller's first release is only tested.
- **Count from offers each release among the loaded reports once,** newest first.
- **A signature names just the functions that the blame reaches,** leaving out bystanders. The blame starts at the function that failed, and goes from caller to caller until it reaches a culprit or a function with no verdict. Each is named once, in the order in which the stack first has them.
- **A group is in doubt just when the blame has reached a function with no verdict,** and that function is the last in its signature. It has nobody to blame just when its stacks are empty or all bystanders.
- **A function goes by its own verdict, or else by the longest judged family that it matches,** and is unjudged only with neither. All the rules here go by that verdict.
- **A family never overrules a function's own verdict, or a longer family's,** and never affects a function that it doesn't match.
- **The family dialog's figures are what its verdict then gives:** how many counted reports change their signature, and how many groups are left. Keeping the figures up to date while the dialog is open is only tested.
- **A family's matches are the loaded functions that begin with its text,** once each and in code point order. The dialog marks as exceptions just those that the family wouldn't decide, and the Verdicts list counts just those that it does. What the field opens with, and which verdict is named for an exception, are only tested.
- **The same verdicts, on functions and families, give the same list in any order,** whatever was changed or withdrawn on the way: the same groups, the same ranks and the same next question. The list comes from the reports, the verdicts and the chosen release alone, so it doesn't matter whether a report was loaded before a verdict or after. That the order of the reports doesn't affect the ranks is only tested.
- **An installation counts once per group.**
- **The list is ranked by installations, then by the newest first release, and then by signature,** so no two groups tie.
- **The queue picks the highest ranked group that's in doubt.** It never asks about a function that has a verdict, and is empty only when no counted report is waiting for one.
- **Notes on a split group reach all its successors.** At each verdict, wherever a loaded report goes, the notes of the group that it was in go too. A note whose group has no loaded reports waits there. A verdict never loses or rewords a note, or leaves it on any other group. If a group splits while a note on it is being typed, the note goes where the group's reports went.
- **A note also reaches reports that are loaded later,** if they'd have been in the group that it was written on, however that group has split since. Loading takes it to no other group, so a note that a group only inherited doesn't reach that group's later successors.
- **A note that reaches a group is that group's own just when it's about that group:** it was written on the same signature, or on a group that one of this group's loaded reports would have been in.
- **A group shows each note that reaches it exactly once,** among its own or among those that are folded away, and shows no other. That takes for granted that no two notes have the same id, which is a random UUID.
- **Each error that isn't blank is listed once, with its number of reports,** commonest first and then by text. The row for reports with no error is only tested.
- **No two functions in the tree get the same short name.** How much of that fits a box is only tested.
- **Two signatures that are shortened for the same list still differ,** in their length or in a function that both show at the same place, and each keeps its first function and its last. Writing the rest as "(24 more)" is only tested.
- **Of the reports in a file, each that's new is taken once,** and no others are.

Two rules are proved of every handler on the page, by Stet's experimental model of a page. **The functions that remove your reports, and that clear your verdicts and notes, are only called after a yes** in a dialog. And **clearing is only called for the reports that the question was about, while the page is still on them.** The question's words, and that clearing leaves the other reports' work alone, are only tested. The compiler also checks that **choosing a release never reaches the functions that give, undo or clear verdicts, or that remove reports.**

All else that the page draws and does is only tested. That includes remembering to update the notes after each load, and which group a half-typed note goes to. It also includes the totals, the tree and its figures, the forecasts, the bar, the chart, the sample's score, the marks for notes, "Now on" and the dialog of a note's groups, the download, saving and its warning, the layout, Undo, the fold, the search, the keys, and two tabs at once. The page tests read figures back and compare them with answers that were worked out by hand. One makes random moves in two tabs, and checks after each where a half-typed note is. Another loads, removes and judges at random, and looks for a note on all of its reports. A third tries Undo and Redo after every move, a fourth compares the marks, the download and "Now on" with a plain model as groups split and merge, a fifth compares the dialog's figures with what happens, and a sixth makes saves fail at random, and looks for the warning whenever a reload would lose something. The times above were measured by hand, and the tests only limit how much is drawn under Notes.

## The other rules

- **"Largest" means the most installations,** so a crash loop on a few phones doesn't jump the queue. Ribbons and the bar at the top are sized by reports, since those add up.
- **With a release chosen under Count from, only the reports from it onward are counted.** The totals, the list, the queue, the bar, the open group and its tabs, the forecasts, the numbers of reports that regroup, the dialog's figures and the download go by those. A group or a caller that has none isn't shown, and the Releases tab begins at the chosen release. The sample's score needs All releases.
- **Every first release goes by all the loaded reports,** a caller's and the clue's too. So do the functions that a family matches and decides, where notes go, and whose own they are. "Now on" only names the groups that are listed, and a note that has none says that none of its reports is from that release or later.
- **Choosing a release returns to the queue,** and isn't a step for Undo. It doesn't end Undo or Redo, in any tab. But if it takes the page away from a half-typed note, that's added as usual, which is a step. If the queue asks about the same group, the words stay in their field.
- **The choice is saved,** and the sample has its own. It outlasts loading more reports and clearing the verdicts, and removing your reports puts yours back to All releases. A saved release that no loaded report has counts as All releases.
- **A verdict is about a function or a family,** and applies in every group.
- **A family is every function whose name begins with a text,** exactly as it was typed, including those that are loaded later. Its verdict acts as if each had been given it, so its culprits stay separate bugs.
- **A function goes by its own verdict, or else by the longest judged family that it matches.** Giving it the verdict that it gets from a family makes that its own, and withdrawing one lets the next in line apply.
- **A family's verdict is one verdict,** wherever they're counted, and one step for Undo. It's saved and cleared with the others, and moves notes as they do. A note remembers the families as they stood when it was written.
- **The dialog for a family changes nothing until a verdict is chosen,** and a half-typed note stays in its field till then. While its field is blank, it lists no functions and offers no verdict. `F` opens it even with no reports loaded.
- **An open group names each family that decides a function in its signature.** In a function's menu, the tick is on its own verdict, or else on "As its family".
- **Under Verdicts, the families stay on top in code point order,** 25 to a page, however the functions are sorted.
- **A signature of more than 120 bytes is shortened,** as in `Feed.load ← (24 more) ← main`. In a list, it also keeps each function at which it parts from another there. The open group's is whole under its question, and the search and the download go by whole signatures. The heading over the notes stops at two lines, and so does the news under the bar, unless the page has one column.
- **A name that doesn't fit its box in the tree loses its middle.** It keeps its last nine characters, or fewer outside ASCII, and as much of its beginning as fits, which on a phone is five to eight. So two names that only differ in the middle can still read the same. The Outline has the whole names.
- **Stacks that are all bystanders share one group,** which is ranked like any other.
- **A recursive function counts once,** so the depth of a recursion doesn't split a bug. The tree and its clue skip the repeats too, so they can name a caller that only reaches the function through one of those.
- **A forecast only counts the groups that it joins under their present signatures,** so it misses a merge with a group that the same verdict renames.
- **A release goes by its numbers,** so 1.05 and 1.5 are the same.
- **A note errs toward being seen.** If its group merges with another and then splits, it reaches every part. So the order of the verdicts can affect where notes can be read, though never the groups. Undo puts them back exactly.
- **A note that reaches a group is that group's own** if the group has the signature that the note was written on, or holds a loaded report that would have been in the note's group under the verdicts of that time. Only own notes mark a bug, go into the download and count for "Now on". The download says `Note (from free)` of one that was written on another signature. A note that's no group's own is still listed under Notes.
- **Under Notes, a note that's on more than ten groups says how many, and names the ten highest ranked.** "Show all" lists every one in a dialog, with the bug list's search and pages.
- **The other notes that reach a group are folded away** beneath its own, and say where they were written. The fold closes whenever a group is opened, even the same one.
- **A half-typed note is added to its own group** when you give a verdict, when the group splits, or when the page leaves it for any reason, such as Redo, removing the reports, a change in another tab, a reload or closing the tab. If the group has just split or merged, the note goes where its reports went. Adding it is a step like any other, so it ends Redo. It's lost if the browser crashes or discards the tab first, or can't save it as the tab reloads or closes.
- **While the note field holds more than blanks, Undo takes back the typing alone,** even if there's nothing else to undo. The field empties, its group stays open, and nothing that's saved changes. Redo brings the words back as a note on that group, and what could be redone before is forgotten. Inside the field, the keys for Undo and Redo are still the browser's own.
- **Whatever one Undo takes away, Redo straight after it brings back,** unless the history has ended in between.
- **The Errors tab lists each of a group's errors in full,** 25 to a page. The commonest come first, and ties go by Unicode code points. Reports with a missing or blank error share the last row, which gets no badge and doesn't count toward "2 more".
- **Loading is all or nothing,** and a bad line is named. A report is skipped as a repeat only if its id, installation, release, error and stack all match. Other fields are ignored.
- **Undo's history ends** at a reload, when the reports change, or when another tab saves verdicts or notes.
- **The question before clearing names the sample or your reports.** If another tab has switched away from those by the time of the yes, the page says that nothing was cleared.
- **Removing your reports keeps your verdicts and notes.** Once you've loaded others, a note that none of them belongs with is found under Notes. A note that was saved before notes kept their verdicts can only tell its later reports by the function that failed, so it may miss some, or reach too many. It tells whose own it is in the same way, and by its signature.

## The code

In site/src, rules/ has the plain functions and their claims, and sample/ makes up the reports and scores the result. library.stet, desk.stet and keys.stet hold the state, and views/ draws it.

It uses Stet's look, data_table, tree_view, code_view, uploads, undo, icons, dialog, toasts, tabs, menus, tooltips and shortcuts. It leaves these:

- **tree_view, for the main tree.** Its indented rows can't show how the reports divide among the callers, so that's drawn by hand. The Outline tab uses it.
- **code_view, for stacks.** Each function there is a button that takes a verdict.
- **The Select in menus, for Count from.** Like the browser's own, it takes what's typed while it's closed, so the keys for verdicts wouldn't work after a choice. That's a plain menu instead.
- **toasts, for the warning about unsaved changes.** A toast can be dismissed, and lies over the page's controls.
- **panes.** The columns have to become one scrolling column on a phone, and panes keep their direction.
