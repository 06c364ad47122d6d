// What a person can do at the desk. Each command tells the draft, changes the work or the open
// group, and gives the news.
import ./draft { Occasion }
import ./history
import ./library { Source }
import ./news
import ./open_group
import ./rules/regrouping { count_regrouped }
import ./rules/release { Release }
import ./rules/triage { Triage }
import ./rules/verdicts { Subject, Verdict }
import ./work

pub live can_undo = not draft.text.is_blank() or history.can_undo

// Whatever the page saves has to count here, since only this shows the warning.
pub live has_unsaved = work.has_unsaved or library.has_unsaved

// The earlier steps were taken on other reports, so they no longer apply. This runs after the
// draft's task, since that file is imported, so it also ends the step that adds a draft.
task follow_reports {
  restart on library.source, library.reports

  history.end()
  open_group.hold(none)
  work.catch_up_notes()
}

pub fn open(signature: [Text]) {
  draft.heed(:opening(signature.list()))
  open_group.open(signature)
}

pub fn return_to_queue() { let_queue_pick(:returning_to_queue) }

// Only a draft that stays in its field goes on holding a group open.
fn let_queue_pick(occasion: Occasion) {
  draft.heed(occasion)
  open_group.hold(draft.signature)
}

pub fn switch_to(source: Source) {
  draft.heed(:switching_source)
  library.show(source)
}

// Counts the reports from a release onward, or all of them if that's none.
pub fn choose_release(release: Release?) {
  // Choosing changes no verdict and removes no report.
  claim never uses Triage.judge
  claim never uses history.undo_step
  claim never uses history.redo_step
  claim never uses clear_work
  claim never uses library.remove_own

  library.choose_release(release)
  news.forget()
  let_queue_pick(:release_chosen)
}

// Gives a function or a family its verdict, or withdraws the verdict if that's none.
pub fn judge(subject: Subject, verdict: Verdict?) {
  if work.verdicts.given_to(subject) == verdict { return }

  draft.heed(:judging)
  (reports, before) = (library.reports, copy work.verdicts)
  history.change(library.source, it => it.judge(reports, subject, verdict))
  regrouped = count_regrouped(library.counted, before, work.verdicts)
  news.tell(:judged(subject, work.verdicts, regrouped))
}

// Gives a verdict, and moves on to the next group in doubt.
pub fn answer(subject: Subject, verdict: Verdict) {
  judge(subject, verdict)
  return_to_queue()
}

pub fn delete_note(id: Str) {
  history.change(library.source, it => it.delete_note(id))
  news.tell(:note_deleted)
}

pub fn undo_step() {
  if not draft.take_back() { history.undo_step() }
}

pub fn clear_work(source: Source) {
  draft.heed(:clearing)
  history.change(source, it => it = Triage())
  open_group.hold(none)
  news.tell(:cleared)
}

pub fn save_again() {
  work.save_again()
  library.save_again()
}
