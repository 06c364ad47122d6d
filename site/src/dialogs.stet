// Which dialog is open. Page draws it, and widgets/dialog asks the yes-or-no questions.
import ./draft
import ./open_group
import ./rules/families { likely_family }
import ./work

pub type Dialog = help | loader | family(offered: Text) | owners(note_id: Text)

var opened: Dialog? = none

// A note's groups can't be listed once another tab has deleted the note.
live is_note_gone = @opened is some(:owners(id)) and not work.triage.notes.any(it => it.id == id)
pub live shown: Dialog? = if @is_note_gone { none } else { @opened }

pub fn open(dialog: Dialog) { @opened = dialog }

pub fn open_loader() {
  draft.heed(:loading)
  open(:loader)
}

pub fn open_leading_family() {
  open(:family(likely_family(open_group.current?.signature.last() else "")))
}

// Files take a while to read, so the loader may ask to close after another dialog has opened.
pub fn close(dialog: Dialog) {
  if @opened == dialog { @opened = none }
}
