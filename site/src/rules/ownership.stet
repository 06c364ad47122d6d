// Of the groups that a note reaches, says which it's about.
import ./groups { Group }
import ./passed_names { PassedNames, passed_by_any }
import ./signature_cache { SignatureCache }
import ./triage { Note, Triage, belongs_to }
import ./verdicts { Signature, could_be_named }

// `owners` has the groups whose own note it is, in the order of the bug list.
pub data PlacedNote { note: Note, owners: Set<Signature> }

spec fn is_own(note: Note, group: Group) -> Bool {
  note.homes.has(group.signature)
    and (group.signature == note.written_on or has_report_of(note, group))
}

// The older reports are still loaded, so choosing a release doesn't take a note from its bug.
spec fn has_report_of(note: Note, group: Group) -> Bool {
  any report in group.reports + group.older { belongs_to(report.stack, note) }
}

pub fn place_notes(notes: [Note], groups: [Group]) -> List<PlacedNote> {
  claim result.size == notes.size
  claim every at, note in notes {
    identical(result[at].note, note) and are_owners(result[at].owners, note, groups)
  }

  var passed = passed_by_any(notes), sketches = List<Sketch>()
  for done, bug in groups {
    invariant sketches.size == done
    invariant every at in 0..done { sketches[at].signature == groups[at].signature }
    invariant every at in 0..done {
      every note in notes {
        sketches[at].tops.any(top => belongs_to(top, note)) == has_report_of(note, groups[at])
      }
    }

    sketches.push(sketch_of(bug, edit passed))
  }

  notes.map(note => PlacedNote { note, owners: owners_of(note, sketches) })
}

spec fn are_owners(owners: Set<Signature>, note: Note, groups: [Group]) -> Bool {
  every signature: Signature {
    owners.has(signature) == any it in groups { it.signature == signature and is_own(note, it) }
  }
}

// Trying every note on every report would make a verdict slow. But no note looks further down a
// stack than the functions that some note's verdicts pass, and those tops are mostly alike.
type Sketch { signature: Signature, tops: List<List<Text>> }

fn sketch_of(group: Group, edit passed: PassedNames) -> Sketch {
  claim passed.is_like(old passed)
  claim result.signature == group.signature
  claim every note: Note {
    if passed.covers(note.written_under()) {
      result.tops.any(top => belongs_to(top, note)) == has_report_of(note, group)
    }
  }

  loaded = group.reports + group.older
  var tops = Set<List<Text>>()
  for done, report in loaded {
    invariant passed.is_like(old passed)
    invariant every note: Note {
      if passed.covers(note.written_under()) {
        (any top in tops { belongs_to(top, note) })
          == any it in loaded[..done] { belongs_to(it.stack, note) }
      }
    }

    tops.add(passed.top_of(report.stack))
  }

  Sketch { signature: group.signature, tops: tops.into_list() }
}

fn any_belongs_to(stacks: [List<Text>], note: Note, edit earlier: SignatureCache) -> Bool {
  proved require identical(earlier.verdicts, note.written_under())
  claim identical(earlier.verdicts, note.written_under())
  claim result == stacks.any(top => belongs_to(top, note))

  for stack in stacks {
    if could_be_named(stack, note.written_on) and earlier.signature_of(stack) == note.written_on {
      return true
    }
  }

  false
}

fn owners_of(note: Note, sketches: [Sketch]) -> Set<Signature> {
  claim every signature: Signature {
    result.has(signature) == any it in sketches {
      it.signature == signature
        and note.homes.has(signature)
        and (signature == note.written_on or it.tops.any(top => belongs_to(top, note)))
    }
  }

  homes = Set.of(note.homes)
  var owners = Set<Signature>(), earlier = SignatureCache(note.written_under())
  for it in sketches {
    if not homes.has(it.signature) { continue }
    if it.signature == note.written_on or any_belongs_to(it.tops, note, edit earlier) {
      owners.add(it.signature)
    }
  }

  owners
}

pub fn own_notes(placed: [PlacedNote], signature: Signature) -> List<Note> {
  claim if placed.all_distinct(it => it.note.id) { result.all_distinct(it => it.id) }

  placed.filter(it => it.owners.has(signature)).map(it => it.note)
}

// A bug gets every note that's about it, and never one that isn't.
pub proof fn each_group_gets_just_its_own(notes: [Note], groups: [Group], at: Int) {
  require 0 <= at < groups.size and groups.all_distinct(it => it.signature)

  spec placed = place_notes(notes, groups)
  spec own = own_notes(placed, groups[at].signature)
  claim every note in notes {
    if is_own(note, groups[at]) { own.has(note) }
  }

  claim every note in own { notes.has(note) and is_own(note, groups[at]) }

  prove every note in own {
    any it in placed {
      identical(it.note, note) and it.owners.has(groups[at].signature)
    }
  }
}

// Returns the rest of the notes that reach a group, so that each can still be read there.
pub fn other_notes(work: Triage, signature: Signature, own: [Note]) -> List<Note> {
  claim every note in work.notes {
    if note.homes.has(signature) { own.has(note) or result.has(note) }
  }

  claim every note in result {
    work.notes.has(note) and note.homes.has(signature) and not own.has(note)
  }

  claim if work.notes.all_distinct(it => it.id) { result.all_distinct(it => it.id) }

  work.notes_on(signature).filter(note => not own.has(note))
}

// Between its own notes and the folded ones, a group shows each note that reaches it exactly once.
// That goes by the notes' ids, which are random and so don't repeat.
pub proof fn each_note_shows_once(work: Triage, groups: [Group], signature: Signature) {
  require work.notes.all_distinct(it => it.id)

  spec own = own_notes(place_notes(work.notes, groups), signature)
  spec folded = other_notes(work, signature, own)
  claim own.all_distinct(it => it.id) and folded.all_distinct(it => it.id)
  claim every note in own {
    every other in folded { note.id != other.id }
  }

  claim every note in work.notes {
    (own.has(note) or folded.has(note)) == note.homes.has(signature)
  }

  prove place_notes(work.notes, groups).all_distinct(it => it.note.id)
  prove every note in own { work.notes.has(note) and note.homes.has(signature) }
}
