// Lists all of a note's groups, where its card only has room for the first few.
import ../work
import ./bug_list { BugList }
import ./list_dialog { ListDialog }

pub view OwnerDialog(note_id: Str, on.close) {
  placed = work.placed_notes.first_where(it => it.note.id == note_id) else return

  <ListDialog
    heading="This note's groups"
    close_label="Close"
    class="owner-dialog"
    on.close={on.close()}
  >
    <p class="muted two-lines">{placed.note.text}</p>
    <BugList only={placed.owners} on.open={on.close()}/>
  </ListDialog>
}
