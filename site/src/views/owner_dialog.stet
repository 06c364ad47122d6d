// Lists all of a note's groups, where its card only has room for the first few.
import widgets/dialog
import ../desk
import ./bug_list { BugList }

pub view OwnerDialog(note_id: Str, on.close) {
  placed = desk.placed_notes.first_where(it => it.note.id == note_id) else return

  <dialog.Dialog aria-label="This note's groups" class="owner-dialog" on.close={on.close()}>
    <header>
      <h2>"This note's groups"</h2>
      <button class="ghost" on.click={on.close()}>"Close"</button>
    </header>
    <p class="muted two-lines">{placed.note.text}</p>
    <BugList only={placed.owners} on.open={on.close()}/>
  </dialog.Dialog>
}
