# Blame the Right Frame

This page turns thousands of crash reports into a ranked bug list. Grouping reports by their top function lumps unrelated bugs under shared helpers such as `abort`. So the page shows the largest doubtful group as a tree of its callers, and asks whether its leading function is to blame. Each answer regroups the reports at once.

It runs in the browser, with no server. It's written in Stet, whose pages are experimental.

## Using it

Run `stet run --watch`, which needs Node 22.15 or later, and open http://127.0.0.1:8080. The page opens on a sample of 5,084 made-up reports, and at the end it tells you how many of their 17 bugs you isolated.

To triage other crashes, put one report on each line of a file. The stack begins with the function that failed, `error` is optional, and a release is numbers with dots between them. Save these four as crashes.jsonl:

    {"id": "r1", "installation": "ann", "release": "4.9", "stack": ["abort", "Feed.load", "main"]}
    {"id": "r2", "installation": "bo", "release": "4.10", "stack": ["abort", "Feed.load", "main"]}
    {"id": "r3", "installation": "bo", "release": "4.10", "stack": ["abort", "Feed.load", "main"]}
    {"id": "r4", "installation": "cy", "release": "4.10", "error": "SIGABRT", "stack": ["abort", "Chat.send", "main"]}

1. Choose **Your reports**, and drop the file on the page. All four reports are in one group, and the page asks "Is abort the culprit?"
2. Press `2` for Bystander. The group splits into `Feed.load` and `Chat.send`.
3. Press `1` for Culprit, and then `1` again, to settle both.
4. Click **Download the bug list**.

The download, bug-list.txt, reads:

    1. Feed.load (settled)
       2 installations, 3 reports, first seen in 4.9

    2. Chat.send (settled)
       1 installation, 1 report, first seen in 4.10

| Key | Verdict | What it does |
|-|-|-|
| 1 | Culprit | It settles the group as one bug. |
| 2 | Bystander | It passes over the function, so each report goes to its caller's group. |
| 3 | Needs its caller | It joins the function to its caller, as in `abort ← Feed.load`. |

Press `F` to judge a whole family, such as every function that begins with `sys.`, and `N` to write a note on the open group. Click a caller in the tree to judge it out of turn, or a bug to open it. Verdicts can be changed, withdrawn or undone. **Count from**, at the top, keeps a bug that was fixed long ago from ranking by its old crashes. Press `?` for advice and the other keys.

## What's proved, and what's only tested

These parts of [the rules](#the-rules) are proved of the functions in site/src/rules, for every call that returns.

- **Groups.** Signatures, doubt, the one group of each report, the count of installations, the ranks and the queue are proved, and so is that the order of the verdicts makes no difference. That the order of the reports makes none is only tested.
- **Families.** It's proved which verdict a function goes by, which functions a family matches and decides, and that the dialog's figures are what its verdict gives. Keeping those figures up to date, the text that the dialog opens with, and the verdict that it names for an exception are only tested.
- **Count from.** The releases on offer, the reports that a group counts and its first release are proved. A caller's first release is only tested.
- **Notes.** It's proved where a note goes when it's added, at a verdict and after a load, whose own it is, and that a group shows it once. The last takes for granted that notes' random ids never repeat. Updating the notes after each load, and choosing a half-typed note's group, are only tested.
- **Names and errors.** It's proved that short names and shortened signatures stay distinct, and that the errors' counts and order are right. How a name fits its box, the words "(24 more)" and the row for reports with no error are only tested.
- **Loading.** It's proved that each new report is taken once, and no other. Reading a file, and a release's numbers, is only tested.

Stet's experimental model of a page proves that the functions which remove your reports, or clear verdicts and notes, are only called after a yes. Clearing is only called for the reports that were asked about, while the page is still on them. The compiler checks that choosing a release never reaches the functions that give, undo or clear verdicts, or that remove reports.

Everything else is only tested. That includes what the page gives the proved functions, all that it draws, the download, saving, Undo, the keys, two tabs at once, and that clearing leaves the other reports' work alone. The tests compare the page with answers that were worked out by hand, and with plain models after random moves.

## The rules

### Groups and the queue

- The blame starts at the function that failed, and goes from caller to caller until it reaches a culprit or a function with no verdict. A report's *signature* is the functions that the blame reaches, without the bystanders.
- A signature names each function once, in the order in which the stack first has them, so the depth of a recursion doesn't split a bug.
- Every counted report sits in exactly one group, which has all those with its signature. Stacks that are empty or all bystanders share a group that has nobody to blame, and it's ranked like any other.
- A group is in doubt just when the blame has reached a function with no verdict, which is then the last in its signature.
- An installation counts once per group. Groups are ranked by installations, then by the newest first release, and then by signature, so no two tie. Ribbons and the bar are sized by reports, since those add up.
- The queue asks about the highest ranked group in doubt, and is empty only when there's none.
- The list comes from the reports, the verdicts and the chosen release alone. The order in which those were loaded, given, changed or withdrawn makes no difference.

### Verdicts and families

- A verdict is about a function or a family, and applies in every group.
- A *family* is every function whose name begins with a text, exactly as it was typed, including those that are loaded later. Its verdict acts as if each had been given it, so its culprits stay separate bugs. It counts as one verdict, and one step for Undo.
- A function goes by its own verdict, or else by the longest judged family that it matches. Giving it the verdict that it gets from a family makes that its own, and withdrawing one lets the next in line apply.
- The family dialog lists the matches in code point order, and marks those that the family wouldn't decide. For each verdict, it says how many reports would regroup and how many groups would be left.
- That dialog changes nothing until a verdict is chosen, and offers no functions or verdicts while its field is blank. `F` opens it even with no reports loaded.
- An open group names each family that decides a function in its signature. In a function's menu, the tick is on its own verdict, or else on "As its family".
- Under Verdicts, the families stay on top in code point order, 25 to a page. Each says how many functions it decides.

### Count from

- It offers each release among the loaded reports once, newest first. A report is *counted* if it's from the chosen release or a later one, or if All releases is chosen.
- The totals, the list, the queue, the bar, the open group and its tabs, the forecasts, the numbers of reports that regroup, the family dialog's figures and the download go by the counted reports. A group or a caller that has none isn't shown, and the Releases tab begins at the chosen release. The sample's score needs All releases.
- Every first release goes by all the loaded reports, so an old bug can't pass for a new one. So do the functions that a family matches and decides, where notes go, and whose own they are.
- Choosing returns to the queue. It isn't a step for Undo, and doesn't end Undo or Redo in any tab, unless it adds a half-typed note.
- The choice outlasts loading and clearing, but removing your reports puts yours back to All releases. A saved release that no loaded report has counts as All releases.

### Notes

- At each verdict, wherever a loaded report goes, the notes of its group go too, and they go nowhere else. A note is never lost or reworded on the way, and it waits on a group that has no loaded reports.
- If a note's group merges and then splits, the note reaches every part. So the order of the verdicts can affect where notes can be read. Undo puts them back exactly.
- A note *belongs with* the reports that would have been in the group that it was written on, under the verdicts and families of that time. Loading takes it to their groups and to no others, so a note that a group only inherited doesn't reach that group's later successors.
- A note that reaches a group is that group's *own* if it was written on the same signature, or belongs with one of the group's loaded reports. Only own notes mark a bug and go into the download, which says `Note (from free)` of one that was written on another signature.
- A group shows each note that reaches it once. Those that aren't its own are folded away, and say where they were written. The fold closes whenever a group is opened, even the same one.
- The Notes tab lists every note, with the listed groups whose own it is. If there are none, it says that none of the note's reports is loaded, or is from the chosen release or later. If there are more than ten, it gives their number and the ten highest ranked, and "Show all" lists every one, with the bug list's search and pages.

### A half-typed note

- It's added to its own group when you give a verdict, clear, download, or open the dialog for loading. It's also added when the group splits, or when the page leaves the group for any reason, such as Redo, another tab's change or a reload.
- It stays in its field while the family dialog is open, and when you choose a release after which the queue asks about the same group.
- If its group has just split or merged, it goes where that group's reports went. Adding it is a step like any other, so it ends Redo.

### Undo

- Whatever one Undo takes away, Redo straight after it brings back. The history ends at a reload, when the reports change, or when another tab saves verdicts or notes.
- While the note field holds more than blanks, Undo takes back the typing alone, even if there's nothing else to undo. The group stays open, and nothing that's saved changes. Redo then brings the words back as a note, in place of whatever could be redone before.
- Inside the field, the keys for Undo and Redo are the browser's own.

### Names and errors

- A signature of more than 120 bytes is shortened, as in `Feed.load ← (24 more) ← main`. It keeps its ends, and in a list it keeps each function at which it parts from another. The open group's is whole under its question, and the search and the download go by whole signatures.
- No two functions in the tree get the same short name. A name that still doesn't fit its box loses its middle, and keeps its last nine characters, or fewer outside ASCII.
- The heading over the notes stops at two lines. So does the news under the bar, unless the page has one column.
- The Errors tab lists each error once and in full, with its number of reports, 25 to a page. The commonest come first, and ties go by code points. Reports with a missing or blank error share the last row, which gets no badge and doesn't count toward "2 more".

### Loading, saving and clearing

- Loading is all or nothing, and a bad line is named. A report is skipped as a repeat only if its id, installation, release, error and stack all match. Other fields are ignored.
- A release goes by its numbers, so 4.9 comes before 4.10, and 1.05 is the same as 1.5.
- Reports, verdicts, notes and the chosen release are saved in this browser, and the sample's are apart from yours.
- If a save fails, a strip along the top says so until every change is saved. It can't be dismissed, and you can go on working and download the bug list.
- Verdicts and notes, reports, the chosen release and the choice of reports are saved apart, each with the next change of its kind. **Try again** saves them all.
- The question before clearing names the sample or your reports. If another tab has switched away from those by the time of the yes, the page says that nothing was cleared.
- Removing your reports keeps your verdicts and notes.

## The limits

The page has only been tried in Chromium.

**Work can be lost in these ways.**

- Verdicts and notes can't be exported and read back in, so clearing the browser's data for the site loses them.
- They have about 5 MB. A note takes more of it for each group that it reaches, and more if there are many verdicts or long signatures.
- If two tabs save at nearly the same moment, one change can be lost without a warning. With 20,000 reports, the gap was up to 150 ms.
- If another tab saves verdicts, notes or a release while this one's are unsaved, this one can't save its own any more, and warns until it's reloaded.
- A browser that's killed can lose its last minute of saves. A half-typed note is lost if the browser crashes, discards the tab, or can't save as the tab closes or reloads.
- Saved work that can't be read opens as blank, with no message.

**Older versions differ in two ways.**

- A tab that still runs a version from before families refuses to save over them, and says so.
- A note from before notes kept their verdicts tells its reports by the function that failed. So it may miss some or reach too many, and may be wrong about whose own it is.

**The page can mislead, or get in the way.**

- A forecast under a verdict's button misses a merge with a group that the same verdict renames.
- The tree and its clue skip a recursion's repeats, so they can name a caller that only reaches the function through one of those.
- Two names in the tree that only differ in the middle can read the same. A phone shows just five to eight characters of the beginning. The Outline has the whole names.
- After a click in the Outline, the page's keys do nothing until the focus leaves it.
- On a phone that's held sideways, the verdict buttons can cover the question.

**Large inputs take time.** The Stacks tab takes seconds on stacks of a thousand functions, and long signatures slow a reload. These times were measured by hand, on stacks of 26 functions. The tests only limit how much is drawn under Notes.

| With | Step | Seconds |
|-|-|-|
| 20,000 reports | Loading them | 1.5 |
| Those, and 100 notes | A verdict | 0.2 to 0.9 |
| | Choosing a release | 0.1 to 0.4 |
| Those, and 30 families that pass over 12 to 20 functions of each stack | A verdict | 0.4 to 1 |
| | A key in the family dialog, and then its figures | 0.05, and 0.5 |
| 5,000 reports, and 10 notes on 2,000 long signatures | Opening Notes | 0.2 |
| | Undo or Redo of the verdict that made those signatures | 0.8 |
| The same, with 100 notes | That verdict, or its Redo | 5 to 7 |

## The code

`stet prove` proves the claims, `stet test` runs the tests, and `stet release` writes the site to site/dist. Everything is in site/src.

- rules/ has the plain functions and their claims, sample/ makes up and scores the sample, and views/ draws the page.
- library.stet holds the reports, and work.stet the verdicts and notes. open_group.stet, history.stet, draft.stet, news.stet and dialogs.stet each hold one more part of the state.
- desk.stet has the commands that tie those together, and keys.stet has their shortcuts.
- Tests sit beside their code, or are named for their subject. notes/ has the page's tests of notes. They share the steps in fixture.tests, and the reports in rules/helpers.tests.

The page uses Stet's look, data_table, tree_view, code_view, uploads, undo, icons, dialog, toasts, tabs, menus, tooltips and shortcuts. It leaves a part in five places.

- The main tree is drawn by hand, since tree_view's rows can't show how the reports divide among the callers.
- Stacks don't use code_view, since each function there is a button that takes a verdict.
- Count from is a plain menu, since a Select takes what's typed while it's closed, and would swallow the keys for verdicts.
- The warning about unsaved changes isn't a toast, since a toast can be dismissed and lies over the controls.
- The columns aren't panes, since they have to become one scrolling column on a phone.
