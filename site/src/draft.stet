// The half-typed note. Other files only say what's happening, and `stays` decides whether the words
// stay in their field or are added as a note.
import page
import unicode
import ./history
import ./library { Source }
import ./news
import ./open_group
import ./rules/regrouping { has_lost_reports }
import ./rules/report { Report }
import ./rules/triage { Triage }
import ./rules/verdicts { Signature, Verdicts }
import ./work

// It remembers its group as the page last showed it, so the words can't end up on another.
data Draft { text: Text, source: Source, signature: Signature, verdicts: Verdicts }

pub type Occasion =
  | submitting
  | opening(Signature)
  | returning_to_queue
  | switching_source
  | judging
  | clearing
  | loading
  | downloading
  | leaving_page
  | release_chosen
  | groups_changed

fn stays(typed: Draft, occasion: Occasion) -> Bool {
  match occasion {
    :submitting => false

    // The page is about to leave the group, unless it's the one that's opened.
    :opening(signature) => signature == typed.signature
    :returning_to_queue | :switching_source => false

    // These act on the notes or their groups, so the words have to be among the notes first.
    :judging | :clearing | :loading | :downloading => false

    // The draft is only in memory, which goes at a reload or when the tab is closed.
    :leaving_page => false

    // Choosing returns to the queue. Adding the note would end Redo, so it stays if it can.
    :release_chosen => open_group.next_in_queue == typed.signature

    // Redo, a change of reports and another tab can each split the group, or take the page from it.
    :groups_changed => not @is_left_behind
      and not has_lost_reports(typed.signature, library.reports, typed.verdicts, work.verdicts)
  }
}

var draft: Draft? = none

pub live text = @draft?.text else ""
pub live signature: Signature? = @draft?.signature

live is_left_behind = @draft is some(typed)
  and (typed.source != library.source or open_group.current?.signature != typed.signature)

task follow_groups {
  restart on work.verdicts, @is_left_behind

  heed(:groups_changed)
  if edit @draft is some(typed) { typed.verdicts = work.verdicts }
}

task watch_for_leaving {
  loop {
    await Window.wait_for(["pagehide"])
    heed(:leaving_page)
  }
}

// Typing holds the group open, even if another tab reorders the queue.
pub fn write(words: Str) {
  open = copy (open_group.current?.signature else return)
  @draft = Draft { text: words, source: library.source, signature: open, verdicts: work.verdicts }
  open_group.hold(open)
}

// Unless the draft stays, it becomes a note on its group, or else on that group's successors.
pub fn heed(occasion: Occasion) {
  if @draft is some(it) and stays(it, occasion) { return }

  typed = take_draft() else return
  (id, now, reports) = (page.uuid(), Clock.now(), library.reports_of(typed.source))
  history.change(typed.source, it => typed.add_to(edit it, id, now, reports))
  if typed.source == library.source { news.tell(:note_added(typed.signature)) }
}

// Undo takes back the typing alone, and Redo then makes it a note. Returns false if there's none.
pub fn take_back() -> Bool {
  typed = take_draft() else return false
  (id, now, reports) = (page.uuid(), Clock.now(), library.reports)
  history.leave_for_redo(it => typed.add_to(edit it, id, now, reports))
  news.tell(:typing_undone)
  true
}

// Empties the field, and returns its draft if that's more than blanks.
fn take_draft() -> Draft? {
  typed = try @draft.take()
  if typed.text.is_blank() { none } else { typed }
}

fn Draft.add_to(self, edit triage: Triage, id: Str, now: Moment, reports: [Report]) {
  triage.add_note(id, @signature, unicode.trim(@text), now, reports, @verdicts)
}
