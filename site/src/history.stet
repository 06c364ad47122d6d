// Changes the work a step at a time, for Undo and Redo.
import extra/undo
import ./library { Source }
import ./news { Change }
import ./open_group
import ./rules/triage { Triage }
import ./rules/verdicts { Signature }
import ./work

// Undo also goes back to the group that was open.
data Step { triage: Triage, held: Signature? }

var steps = undo.History<Step>.new()

pub live can_undo = @steps.can_undo()
pub live can_redo = @steps.can_redo()

fn present() -> Step { Step { triage: work.triage, held: open_group.held } }

// Saves a change as one step. There are only steps on the reports that are showing.
pub fn change(source: Source, make_change: pure fn(edit Triage)) {
  if source == library.source { @steps.record(present()) }
  work.save(source, make_change)
}

// Makes a step that's undone before it's ever saved, so only Redo has the change.
pub fn leave_for_redo(make_change: pure fn(edit Triage)) {
  var step = present()
  @steps.change(edit step, it => make_change(edit it.triage))
  @steps.undo(edit step)
}

pub fn undo_step() {
  var step = present()
  if @steps.undo(edit step) { restore(step, :undone) }
}

pub fn redo_step() {
  var step = present()
  if @steps.redo(edit step) { restore(step, :redone) }
}

fn restore(step: Step, told: Change) {
  work.save(library.source, it => it = step.triage)
  open_group.hold(step.held)
  news.tell(told)
}

// The news goes too, since it may offer an Undo.
pub fn end() {
  @steps.clear()
  news.forget()
}
