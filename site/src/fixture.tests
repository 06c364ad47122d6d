// A few reports whose groups are easy to work out by hand, and steps that the page tests share.
import json { Json }
import test_tabs { BrowserTab, css, open_tab, role, wait }
import ./rules/helpers { crash }
import ./rules/report { Report }
import ./rules/report_file
import ./rules/triage { Triage }

// Ann crashes in two ways. Hal's crash loop makes login the group with the most reports.
pub fn crashes() -> List<Report> {
  var reports: List<Report> = [
    crash("ann", "4.10", "free feed main"),
    crash("ann", "4.10", "free feed main"),
    crash("bo", "4.9", "free feed main"),
    crash("ann", "5.0", "free chat main"),
    crash("cy", "4.10", "free chat socket main"),
    crash("di", "4.11", "free photo main"),
    crash("ed", "4.11", "abort free feed main"),
    crash("fay", "4.10", "abort main"),
    crash("gil", "5.0", "feed main"),
  ]
  reports.append(List.filled(7, crash("hal", "4.9", "login main")))
  for at in 0..reports.size { reports[at].id = "r{at + 1}" }
  reports
}

// Three bugs that share a helper, with one report each.
pub fn three_callers() -> List<Report> {
  ["feed", "chat", "photo"].map(caller => crash(caller, "1.0", "free {caller} main"))
}

pub fn drop_file(tab: BrowserTab, name: Str, text: Str) {
  tab.add_file(name, "text/plain", text.bytes)
  tab.drop_files(css(".drop-zone"), [name])
}

pub fn open_with(reports: [Report]) -> BrowserTab {
  tab = open_tab("/")
  tab.click("Your reports")
  drop_file(tab, "crashes.jsonl", report_file.write(reports))
  tab
}

pub fn pick_from_menu(tab: BrowserTab, item: Str) {
  tab.click("More")
  tab.click(role(:menuitem, item))
}

pub fn load_more(tab: BrowserTab, reports: [Report]) {
  pick_from_menu(tab, "Load reports…")
  drop_file(tab, "more.jsonl", report_file.write(reports))
}

pub fn remove_reports(tab: BrowserTab) {
  pick_from_menu(tab, "Remove your reports…")
  tab.click("Remove")
}

pub fn ask_to_clear(tab: BrowserTab) { pick_from_menu(tab, "Clear verdicts and notes…") }

pub fn clear_and_confirm(tab: BrowserTab) {
  ask_to_clear(tab)
  tab.click("Clear")
}

// Each row reads as its rank, its name, its installations, its reports and its first release.
pub fn bug_rows(tab: BrowserTab) -> List<Text> { tab.texts(css(".bugs tbody tr:has(.bug)")) }

pub fn question(tab: BrowserTab) -> Text { tab.texts(css(".bench h2")).join(" ") }

// The groups in the bug list that are marked as having notes.
pub fn noted_bugs(tab: BrowserTab) -> List<Text> { tab.texts(css(".bug:has(.has-notes)")) }

pub fn add_note(tab: BrowserTab, title: Str, text: Str) {
  tab.click("Open {title}")
  tab.type("New note", text)
  tab.press("enter")
}

// The note is on `free`.
pub fn open_with_note() -> BrowserTab {
  tab = open_with(crashes())
  tab.type("New note", "  Only on tablets ")
  tab.click("Add note")
  tab
}

// The notes that can be read on the open group, from the top down.
pub fn shown_notes(tab: BrowserTab) -> List<Text> { tab.texts(css(".group-notes .text")) }

// The pause keeps two answers from counting as a double click.
pub fn click_verdict(tab: BrowserTab, verdict: Str) {
  wait(1s)
  tab.click(css(".verdict[aria-label='{verdict}']"))
}

data Stored is Json { own: Triage }

pub fn stored_work(tab: BrowserTab) -> Triage {
  json.decode<Stored>(tab.stored(:local, "triage") else return Triage()).own
}

pub fn open_title(tab: BrowserTab) -> Text? {
  tab.texts(css(".group-notes h3 .group-name")).first()
}

// A key is only a shortcut while the focus is outside the field.
pub fn press_shortcut(tab: BrowserTab, key: Str) { tab.press_in("Your reports", key) }

pub const family_field = "Names that begin with"

// Answers the dialog for a family.
pub fn choose(tab: BrowserTab, verdict: Str) {
  wait(1s)
  tab.click(css(".choice[aria-label='{verdict}']"))
}

pub fn judge_family(tab: BrowserTab, text: Str, verdict: Str) {
  press_shortcut(tab, "f")
  tab.type(family_field, text)
  choose(tab, verdict)
}

// Each group reads as its name and its number of reports.
pub fn group_sizes(tab: BrowserTab) -> List<Text> {
  (titles, sizes) = (tab.texts(css(".bug")), tab.texts(css(".bugs td:nth-child(4)")))
  List.filled_by(titles.size, at => "{titles[at]} {sizes[at]}")
}

pub fn show_listing(tab: BrowserTab, name: Str) {
  tab.click(css(".ledger [role=tab]", showing: name))
}

// What each note says under Notes about where it is, newest first.
pub fn whereabouts(tab: BrowserTab) -> List<Text> {
  show_listing(tab, "Notes")
  found = tab.texts(css(".owners"))
  show_listing(tab, "Bugs")
  found
}

// The label is a function's name, or else reads as "Family sys.".
pub fn withdraw(tab: BrowserTab, label: Str) {
  show_listing(tab, "Verdicts")
  tab.click(css(".rulings [aria-label^='{label}:']"))
  tab.click(role(:menuitemradio, "No verdict"))
  show_listing(tab, "Bugs")
}

pub fn download(tab: BrowserTab) -> Text {
  pick_from_menu(tab, "Download the bug list")
  (tab.downloads().last() else panic("nothing was downloaded")).text()
}

pub fn count_from(tab: BrowserTab, release: Str) {
  wait(1s)
  tab.click(css(".count-from"))
  tab.click(role(:menuitemradio, release))
}

pub fn totals(tab: BrowserTab) -> Text { tab.texts(css(".totals")).join(" ") }

pub fn warns(tab: BrowserTab) -> Bool { tab.screen().contains("couldn't be saved") }

pub fn news_line(tab: BrowserTab) -> Text { tab.texts(css(".news")).join(" ") }
