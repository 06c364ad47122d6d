// The notes on the open group, and the list of all the notes.
import icons { Icon }
import widgets/relative_time { RelativeTime }
import ../desk
import ../dialogs
import ../draft
import ../library
import ../open_group
import ../rules/ownership { other_notes, own_notes }
import ../rules/triage { Note }
import ../rules/verdicts { Signature, title_of }
import ../work
import ./labels { GroupName }

// A note on a shared helper may be on thousands of groups, and naming them all would take minutes.
const most_named = 10

pub view GroupNotes(signature: Signature) {
  live own = own_notes(work.placed_notes, signature)
  live others = other_notes(work.triage, signature, @own)

  <section class="group-notes" aria-label="Notes on this group">
    <h3 class="two-lines">"Notes on " <GroupName signature={signature}/></h3>
    if not @own.is_empty() or not @others.is_empty() {
      <div class="cards" tabindex="-1">
        if not @own.is_empty() { <OwnNotes notes={@own} signature={signature}/> }
        if not @others.is_empty() {
          // The key folds them away whenever a group is opened.
          <OtherNotes
            notes={@others}
            key={(library.source, title_of(signature), open_group.times_opened)}
          />
        }
      </div>
    }
    <form on.submit={draft.heed(:submitting)}>
      <textarea
        id="note"
        rows="1"
        aria-label="New note"
        placeholder="It follows the group if it splits"
        value={draft.text}
        on.input={draft.write(value)}
        on.keydown.enter.prevent={draft.heed(:submitting)}
      ></textarea>
      <button disabled={draft.text.is_blank()}>"Add note"</button>
    </form>
  </section>
}

view OwnNotes(notes: [Note], signature: Signature) {
  <ul>
    for note in notes.reversed() key note.id {
      <NoteCard note={note}>
        if note.written_on != signature {
          "Inherited from " <GroupName signature={note.written_on}/> " · "
        }
      </NoteCard>
    }
  </ul>
}

view OtherNotes(notes: [Note]) {
  var is_open = false

  <button class="link fold" aria-expanded={@is_open} on.click={@is_open = not @is_open}>
    <Icon name={if @is_open { icons.chevron_down } else { icons.chevron_right }}/>
    "{notes.size.with_noun("note", "notes")} from other groups"
  </button>
  if @is_open {
    <ul class="others">
      for note in notes.reversed() key note.id {
        <NoteCard note={note}>
          "Written on " <GroupName signature={note.written_on}/> " · "
        </NoteCard>
      }
    </ul>
  }
}

pub view AllNotes() {
  if work.triage.notes.is_empty() {
    <p class="empty">
      "There are no notes yet. Each will be listed here, with the groups that it's about."
    </p>
  }
  <ul class="all-notes" tabindex="-1">
    // There may be hundreds of notes, so drawing those that are out of sight would slow a verdict.
    for it in work.placed_notes.reversed() key it.note.id row_height 100 {
      <NoteCard note={it.note} owners={it.owners}>
        "Written on " <GroupName signature={it.note.written_on}/> " · "
      </NoteCard>
    }
  </ul>
}

// The children say where the note came from.
view NoteCard(note: Note, children: view(), owners: Set<Signature>? = none) {
  <li class="note">
    <p class="text">{note.text}</p>
    <button
      class="ghost icon small"
      aria-label="Delete the note “{note.text}”"
      on.click={desk.delete_note(note.id)}
    >
      <Icon name={icons.x}/>
    </button>
    <small class="origin">children() <RelativeTime at={note.written_at} is_past={true}/></small>
    if owners is some(groups) {
      <Owners owners={groups} on.show_all={dialogs.open(:owners(note.id))}/>
    }
  </li>
}

view Owners(owners: Set<Signature>, on.show_all) {
  live named = owners.keys().first_items(most_named).list()

  <small class="owners">
    if owners.size > most_named {
      "Now on {owners.size.with_commas()} groups, led by"
    } else if not owners.is_empty() {
      "Now on"
    } else if library.chosen_release is some(release) {
      "None of its reports is from {release.name()} or later."
    } else {
      "None of its reports is loaded."
    }
    for owner in @named key owner {
      <button class="link" aria-label="Go to {title_of(owner)}" on.click={desk.open(owner)}>
        <GroupName signature={owner} among={@named}/>
      </button>
    }
    if owners.size > most_named {
      <button class="small" on.click={on.show_all()}>
        "Show all {owners.size.with_commas()}…"
      </button>
    }
  </small>
}
