// The triage in progress. Other files can read it, and can change it only by the functions here.
import page
import unicode
import ./history
import ./library { Source }
import ./news
import ./open_group
import ./rules/regrouping { count_regrouped, has_lost_reports }
import ./rules/release { Release }
import ./rules/report { Report }
import ./rules/triage { Triage }
import ./rules/verdicts { Signature, Subject, Verdict, Verdicts }
import ./work

// A note that's being typed. It remembers its group as the page last showed it, so the words can't
// end up on another.
data Draft { text: Text, source: Source, signature: Signature, verdicts: Verdicts }

fn Draft.add_to(self, edit triage: Triage, id: Str, now: Moment, reports: [Report]) {
  triage.add_note(id, @signature, unicode.trim(@text), now, reports, @verdicts)
}

var draft: Draft? = none

pub live can_undo = not @draft_text.is_blank() or history.can_undo
pub live draft_text = @draft?.text else ""

// Whatever the page saves has to count here, since only this shows the warning.
pub live has_unsaved = work.has_unsaved or library.has_unsaved

live is_draft_left_behind = @draft is some(draft)
  and (draft.source != library.source or open_group.current?.signature != draft.signature)

// Redo, a change of reports and another tab can each regroup the reports, or take the page away
// from the group that's being typed on.
task look_after_draft {
  restart on work.verdicts, @is_draft_left_behind

  if @is_draft_left_behind
      or (@draft is some(draft)
        and has_lost_reports(draft.signature, library.reports, draft.verdicts, work.verdicts)) {
    file_draft()
  } else if edit @draft is some(draft) {
    draft.verdicts = work.verdicts
  }
}

// The draft is only in memory, which goes at a reload or when the tab is closed.
task file_draft_on_leaving {
  loop {
    await Window.wait_for(["pagehide"])
    file_draft()
  }
}

// The earlier steps were taken on other reports, so they no longer apply.
task follow_reports {
  restart on library.source, library.reports

  history.end()
  open_group.hold(none)
  work.catch_up_notes()
}

pub fn open(signature: [Text]) {
  if open_group.current?.signature != signature.list() { file_draft() }
  open_group.open(signature)
}

pub fn return_to_queue() {
  file_draft()
  open_group.hold(none)
}

pub fn switch_to(source: Source) {
  file_draft()
  library.show(source)
}

// Counts the reports from a release onward, or all of them if that's none.
pub fn choose_release(release: Release?) {
  // Choosing changes no verdict and removes no report.
  claim never uses Triage.judge
  claim never uses history.undo_step
  claim never uses history.redo_step
  claim never uses clear_work
  claim never uses library.remove_own

  library.choose_release(release)
  news.forget()

  // Adding a half-typed note would end Redo, so it stays in its field if its group stays open.
  if @draft?.signature != open_group.next_in_queue { file_draft() }
  open_group.hold(@draft?.signature)
}

// Gives a function or a family its verdict, or withdraws the verdict if that's none.
pub fn judge(subject: Subject, verdict: Verdict?) {
  if work.verdicts.given_to(subject) == verdict { return }

  file_draft()
  (reports, before) = (library.reports, copy work.verdicts)
  history.change(library.source, it => it.judge(reports, subject, verdict))
  news.tell(
    :judged(subject, work.verdicts, count_regrouped(library.counted, before, work.verdicts))
  )
}

// Gives a verdict, and moves on to the next group in doubt.
pub fn answer(subject: Subject, verdict: Verdict) {
  judge(subject, verdict)
  return_to_queue()
}

// Typing holds the group open, even if another tab reorders the queue.
pub fn write_draft(text: Str) {
  signature = copy (open_group.current?.signature else return)
  @draft = Draft { text, source: library.source, signature, verdicts: work.verdicts }
  open_group.hold(signature)
}

// Turns the draft into a note on the group that it was typed on, or else on that group's
// successors.
pub fn file_draft() {
  typed = take_draft() else return
  (id, now, reports) = (page.uuid(), Clock.now(), library.reports_of(typed.source))
  history.change(typed.source, it => typed.add_to(edit it, id, now, reports))
  if typed.source == library.source { news.tell(:note_added(typed.signature)) }
}

// Empties the field, and returns its draft if that's more than blanks.
fn take_draft() -> Draft? {
  typed = try @draft.take()
  if typed.text.is_blank() { none } else { typed }
}

pub fn delete_note(id: Str) {
  history.change(library.source, it => it.delete_note(id))
  news.tell(:note_deleted)
}

pub fn undo_step() {
  typed = take_draft() else return history.undo_step()
  (id, now, reports) = (page.uuid(), Clock.now(), library.reports)
  history.leave_for_redo(it => typed.add_to(edit it, id, now, reports))
  news.tell(:typing_undone)
}

pub fn clear_work(source: Source) {
  file_draft()
  history.change(source, it => it = Triage())
  open_group.hold(none)
  news.tell(:cleared)
}

pub fn save_again() {
  work.save_again()
  library.save_again()
}
