import widgets/dialog
import widgets/toasts
import widgets/tooltips
import ./desk
import ./dialogs
import ./draft
import ./history
import ./keys
import ./library
import ./open_group
import ./views/case { Case }
import ./views/family_dialog { FamilyDialog }
import ./views/finish { Finish }
import ./views/help { Help }
import ./views/ledger { Ledger }
import ./views/loader { Loader, LoaderDialog }
import ./views/masthead { Masthead, confirm_clearing }
import ./views/mosaic { Mosaic }
import ./views/notes { GroupNotes }
import ./views/owner_dialog { OwnerDialog }
import ./views/unsaved_warning { UnsavedWarning }
import ./work

// Undo can't bring reports back, so no handler may remove them without asking.
claim before library.remove_own() { dialog.confirm returned true }

// Undo's history is soon gone, so it isn't enough to guard all the verdicts and notes either.
claim before desk.clear_work(_) { dialog.confirm returned true }

// Another tab can switch between the sample and your reports while the question is open. A yes
// only counts for the work that was asked about, and only while that's still showing.
claim before desk.clear_work(source) {
  confirm_clearing(source) returned true and source == library.source
}

// Only Undo's steps, and notes that catch up with a load, write the work.
claim never uses work.save except [
  history.change,
  history.undo_step,
  history.redo_step,
  work.catch_up_notes,
]

// Those steps are only made by the commands that are meant to change it.
claim never uses history.change except [desk.judge, desk.delete_note, desk.clear_work, draft.heed]

view Page() {
  <div class="app" class.has-unsaved={desk.has_unsaved} on.keydown={keys.press(event)}>
    if desk.has_unsaved { <UnsavedWarning/> }
    <Masthead/>
    if library.is_loading {
      <main class="welcome muted">"Reading your reports…"</main>
    } else if library.reports.is_empty() {
      <main class="welcome stack">
        <h2>"Bring your own crashes"</h2>
        <Loader/>
      </main>
    } else {
      <Mosaic/>
      <main class="workbench">
        <div class="bench">
          if open_group.current is some(group) {
            <Case group={group}/>
          } else {
            <Finish/>
          }
        </div>
        if open_group.current is some(group) { <GroupNotes signature={group.signature}/> }
        <Ledger/>
      </main>
    }
    match dialogs.shown {
      some(:help) => <Help on.close={dialogs.close(:help)}/>
      some(:loader) => <LoaderDialog on.close={dialogs.close(:loader)}/>
      some(:family(text)) => <FamilyDialog offered={text} on.close={dialogs.close(:family(text))}/>
      some(:owners(id)) => <OwnerDialog note_id={id} on.close={dialogs.close(:owners(id))}/>
      none => {}
    }
    <dialog.ConfirmDialog/>
    <toasts.ToastList/>
    <tooltips.Tooltips/>
  </div>
}
