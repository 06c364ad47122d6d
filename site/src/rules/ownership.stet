// Of the groups that a note reaches, says which it's about.
import ./groups { Group }
import ./triage { Note, Triage }
import ./verdicts { Signature, signature_of }

// `owners` has the groups whose own note it is, in the order of the bug list.
pub data PlacedNote { note: Note, owners: Set<Signature> }

spec fn is_own(note: Note, group: Group) -> Bool {
  has_its_report = any report in group.reports {
    signature_of(report.stack, note.written_under) == note.written_on
  }

  note.homes.has(group.signature) and (group.signature == note.written_on or has_its_report)
}

pub fn place_notes(notes: [Note], groups: [Group]) -> List<PlacedNote> {
  claim result.size == notes.size
  claim every at, note in notes {
    identical(result[at].note, note) and are_owners(result[at].owners, note, groups)
  }

  notes.map(note => PlacedNote { note, owners: owners_of(note, groups) })
}

spec fn are_owners(owners: Set<Signature>, note: Note, groups: [Group]) -> Bool {
  every signature: Signature {
    owners.has(signature) == any it in groups { it.signature == signature and is_own(note, it) }
  }
}

fn owners_of(note: Note, groups: [Group]) -> Set<Signature> {
  claim are_owners(result, note, groups)

  homes = Set.of(note.homes)
  owners = groups.filter(group => {
    homes.has(group.signature)
      and (group.signature == note.written_on
        or group.reports.any(it => signature_of(it.stack, note.written_under) == note.written_on))
  })

  Set.of(owners.map(it => it.signature))
}

pub fn own_notes(placed: [PlacedNote], signature: Signature) -> List<Note> {
  placed.filter(it => it.owners.has(signature)).map(it => it.note)
}

// Returns the rest of the notes that reach a group, so that each can still be read there.
pub fn other_notes(work: Triage, signature: Signature, own: [Note]) -> List<Note> {
  claim every note in work.notes {
    result.has(note) == (note.homes.has(signature) and not own.has(note))
  }

  work.notes_on(signature).filter(note => not own.has(note))
}
