// The triage in progress. Other files can read it, and can change it only by the functions here.
import json { Json }
import page
import storage
import unicode
import extra/undo
import ./library { Source }
import ./news
import ./rules/groups { Group, group, largest_doubtful }
import ./rules/ownership { place_notes }
import ./rules/regrouping { count_regrouped, has_lost_reports }
import ./rules/release { Release }
import ./rules/report { Report, count_installations }
import ./rules/triage { Triage }
import ./rules/verdicts { Signature, Subject, Verdict, Verdicts }
import ./saving

// The sample has its own verdicts and notes, so trying it out doesn't affect real work.
data Saved is Json { sample: Triage = Triage(), own: Triage = Triage() }

fn Saved.of(self, source: Source) -> edit Triage {
  if source == :sample { @sample } else { @own }
}

// Undo also goes back to the group that was open.
data Step { work: Triage, opened: Signature? }

// A note that's being typed. It remembers its group as the page last showed it, so the words can't
// end up on another.
data Draft { text: Text, source: Source, signature: Signature, verdicts: Verdicts }

fn Draft.add_to(self, edit work: Triage, id: Str, now: Moment, reports: [Report]) {
  work.add_note(id, @signature, unicode.trim(@text), now, reports, @verdicts)
}

live store =
  storage.slot("triage", Saved {}, shows_notice: false, on.outside_change: forget_steps())

var history = undo.History<Step>.new()

// The group that the person has opened. While it's none or has gone, the queue picks one.
var opened: Signature? = none

// This also counts the times that the open group was opened again.
pub var times_opened = 0

var draft: Draft? = none

pub live work: Triage = @store.value.of(library.source)
pub live verdicts = @work.verdicts()
pub live installations = count_installations(library.counted)
pub live bugs = group(library.reports, @verdicts, library.chosen_release)
pub live placed_notes = place_notes(@work.notes, @bugs)
pub live next_in_queue = largest_doubtful(@bugs)
pub live position = @bugs.find_where(it => it.signature == @opened) else @next_in_queue
pub live current: Group? = @position.map(at => @bugs[at])
pub live can_undo = not @draft_text.is_blank() or @history.can_undo()
pub live can_redo = @history.can_redo()
pub live draft_text = @draft?.text else ""

// Whatever the page saves has to count here, since only this shows the warning.
pub live has_unsaved = @store.has_failed or library.has_unsaved

live is_draft_left_behind = @draft is some(draft)
  and (draft.source != library.source or @current?.signature != draft.signature)

// Redo, a change of reports and another tab can each regroup the reports, or take the page away
// from the group that's being typed on.
task look_after_draft {
  restart on @verdicts, @is_draft_left_behind

  if @is_draft_left_behind
      or (@draft is some(draft)
        and has_lost_reports(draft.signature, library.reports, draft.verdicts, @verdicts)) {
    file_draft()
  } else if edit @draft is some(draft) {
    draft.verdicts = @verdicts
  }
}

// The draft is only in memory, which goes at a reload or when the tab is closed.
task file_draft_on_leaving {
  loop {
    await Window.wait_for(["pagehide"])
    file_draft()
  }
}

// The earlier steps were taken on other reports, so they no longer apply.
task follow_reports {
  restart on library.source, library.reports

  forget_steps()
  @opened = none
  catch_up_notes()
}

// A save would end Undo in every other tab, so there's none unless a note has somewhere to go.
fn catch_up_notes() {
  (source, reports) = (library.source, library.reports)
  var caught_up = copy @work
  caught_up.catch_up(reports)
  if caught_up != @work { @store.change(saved => saved.of(source).catch_up(reports)) }
}

fn forget_steps() {
  @history.clear()
  news.forget()
}

pub fn open(signature: [Text]) {
  if @current?.signature != signature.list() { file_draft() }
  @opened = signature.list()
  @times_opened += 1
}

pub fn return_to_queue() {
  file_draft()
  @opened = none
}

pub fn switch_to(source: Source) {
  file_draft()
  library.show(source)
}

// Counts the reports from a release onward, or all of them if that's none.
pub fn choose_release(release: Release?) {
  // Choosing changes no verdict and removes no report.
  claim never uses Triage.judge
  claim never uses restore
  claim never uses clear_work
  claim never uses library.remove_own

  library.choose_release(release)
  news.forget()

  // Adding a half-typed note would end Redo, so it stays in its field if its group stays open.
  if @draft?.signature != @next_in_queue.map(at => @bugs[at].signature) { file_draft() }
  @opened = @draft?.signature
}

// Gives a function or a family its verdict, or withdraws the verdict if that's none.
pub fn judge(subject: Subject, verdict: Verdict?) {
  if @verdicts.given_to(subject) == verdict { return }

  file_draft()
  (reports, before) = (library.reports, copy @verdicts)
  change(work => work.judge(reports, subject, verdict))
  news.tell(:judged(subject, @verdicts, count_regrouped(library.counted, before, @verdicts)))
}

// Gives a verdict, and moves on to the next group in doubt.
pub fn answer(subject: Subject, verdict: Verdict) {
  judge(subject, verdict)
  return_to_queue()
}

// Typing holds the group open, even if another tab reorders the queue.
pub fn write_draft(text: Str) {
  signature = copy (@current?.signature else return)
  @draft = Draft { text, source: library.source, signature, verdicts: @verdicts }
  @opened = signature
}

// Turns the draft into a note on the group that it was typed on, or else on that group's
// successors.
pub fn file_draft() {
  typed = take_draft() else return
  (id, now, reports) = (page.uuid(), Clock.now(), library.reports_of(typed.source))
  change_on(typed.source, work => typed.add_to(edit work, id, now, reports))
  if typed.source == library.source { news.tell(:note_added(typed.signature)) }
}

// Empties the field, and returns its draft if that's more than blanks.
fn take_draft() -> Draft? {
  typed = try @draft.take()
  if typed.text.is_blank() { none } else { typed }
}

pub fn delete_note(id: Str) {
  change(work => work.delete_note(id))
  news.tell(:note_deleted)
}

// Saves a change as one step that can be undone.
fn change(make_change: pure fn(edit Triage)) { change_on(library.source, make_change) }

// The history only has steps on the reports that are showing.
fn change_on(source: Source, make_change: pure fn(edit Triage)) {
  if source == library.source { @history.record(Step { work: @work, opened: @opened }) }
  @store.change(saved => make_change(edit saved.of(source)))
}

pub fn undo_step() {
  var step = Step { work: @work, opened: @opened }
  if take_draft() is some(typed) {
    // The typing becomes a step that's undone before it's ever saved, so only Redo has the note.
    @history.change(edit step, it => {
      typed.add_to(edit it.work, page.uuid(), Clock.now(), library.reports)
    })

    @history.undo(edit step)
    news.tell(:typing_undone)
  } else if @history.undo(edit step) {
    restore(step, :undone)
  }
}

pub fn redo_step() {
  var step = Step { work: @work, opened: @opened }
  if @history.redo(edit step) { restore(step, :redone) }
}

fn restore(step: Step, told: news.Change) {
  source = library.source
  @store.change(saved => saved.of(source) = step.work)
  @opened = step.opened
  news.tell(told)
}

pub fn clear_work(source: Source) {
  file_draft()
  change_on(source, work => work = Triage())
  @opened = none
  news.tell(:cleared)
}

pub fn save_again() {
  saving.retry_changes(@store)
  library.save_again()
}
