// Of the groups that a note reaches, says which it's about.
import ./groups { Group }
import ./spelling { name_alike, spell_signature, spelled_out }
import ./triage { Note, Triage }
import ./verdicts { Signature, Verdict, Verdicts, could_be_named, examined, signature_of }

// `owners` has the groups whose own note it is, in the order of the bug list.
pub data PlacedNote { note: Note, owners: Set<Signature> }

spec fn is_own(note: Note, group: Group) -> Bool {
  note.homes.has(group.signature)
    and (group.signature == note.written_on or has_report_of(note, group))
}

// The older reports are still loaded, so choosing a release doesn't take a note from its bug.
spec fn has_report_of(note: Note, group: Group) -> Bool {
  any report in group.reports + group.older {
    signature_of(report.stack, note.written_under()) == note.written_on
  }
}

pub fn place_notes(notes: [Note], groups: [Group]) -> List<PlacedNote> {
  claim result.size == notes.size
  claim every at, note in notes {
    identical(result[at].note, note) and are_owners(result[at].owners, note, groups)
  }

  passed = spelled_out(passed_by_any(notes), groups.flat_map(it => it.reports + it.older))
  sketches = groups.map(it => sketch_of(it, passed))
  notes.map(note => PlacedNote { note, owners: owners_of(note, sketches) })
}

spec fn are_owners(owners: Set<Signature>, note: Note, groups: [Group]) -> Bool {
  every signature: Signature {
    owners.has(signature) == any it in groups { it.signature == signature and is_own(note, it) }
  }
}

// Trying every note on every report would make a verdict slow. But no note looks further down a
// stack than the functions that some note's verdicts pass, and those tops are mostly alike.
type Sketch { signature: Signature, tops: List<List<Text>> }

fn sketch_of(group: Group, passed: Verdicts) -> Sketch {
  claim result.signature == group.signature
  claim every note: Note {
    if passes_all(passed, note.written_under()) {
      result.tops.any(top => belongs_to(top, note)) == has_report_of(note, group)
    }
  }

  loaded = group.reports + group.older
  tops = Set.of(loaded.map(it => top_of(it.stack, passed))).into_list()

  // Each report has a top and each top has a report, which keeps the search short.
  prove every it in loaded { tops.has(top_of(it.stack, passed)) }
  prove every top in tops {
    any it in loaded { top == top_of(it.stack, passed) }
  }

  Sketch { signature: group.signature, tops }
}

// Makes a bystander of all that passed the blame on when any of the notes was written.
fn passed_by_any(notes: [Note]) -> Verdicts {
  claim every note in notes { passes_all(result, note.written_under()) }

  var passed = Verdicts {}
  for done, note in notes {
    invariant every it in notes[..done] {
      covers(passed.functions, it.functions_then) and covers(passed.families, it.families_then)
    }

    pass_over(edit passed.functions, note.functions_then)
    pass_over(edit passed.families, note.families_then)
  }

  passed
}

fn pass_over(edit passed: Map<Text, Verdict>, given: Map<Text, Verdict>) {
  proved require are_bystanders(passed)
  claim are_bystanders(passed) and covers(passed, given)
  claim every name: Text {
    if (old passed).has(name) { passed.has(name) }
  }

  for name, verdict in given {
    if verdict != :culprit { passed[name] = :bystander }
  }
}

spec fn are_bystanders(given: Map<Text, Verdict>) -> Bool {
  every name: Text { given.get(name) is (none | some(:bystander)) }
}

spec fn covers(passed: Map<Text, Verdict>, given: Map<Text, Verdict>) -> Bool {
  every name: Text {
    if given.get(name) is some(:bystander | :with_caller) { passed.has(name) }
  }
}

spec fn passes_all(passed: Verdicts, verdicts: Verdicts) -> Bool {
  every function: Text {
    if verdicts.get(function) is some(:bystander | :with_caller) {
      passed.get(function) == :bystander
    }
  }
}

fn top_of(stack: [Text], passed: Verdicts) -> List<Text> {
  claim every verdicts: Verdicts {
    if passes_all(passed, verdicts) {
      signature_of(result, verdicts) == signature_of(stack, verdicts)
    }
  }

  top = examined(stack, passed).list()
  prove every verdicts: Verdicts {
    if passes_all(passed, verdicts) { examined(top, verdicts) == examined(stack, verdicts) }
  }

  top
}

spec fn belongs_to(stack: [Text], note: Note) -> Bool {
  signature_of(stack, note.written_under()) == note.written_on
}

// `spelled` stands for the verdicts that the note was written under.
fn any_belongs_to(stacks: [List<Text>], note: Note, edit spelled: Verdicts) -> Bool {
  proved require name_alike(spelled, note.written_under())
  claim name_alike(spelled, note.written_under())
  claim result == stacks.any(top => belongs_to(top, note))

  for stack in stacks {
    if could_be_named(stack, note.written_on)
        and spell_signature(stack, edit spelled) == note.written_on {
      return true
    }
  }

  false
}

fn owners_of(note: Note, sketches: [Sketch]) -> Set<Signature> {
  claim every signature: Signature {
    result.has(signature) == any it in sketches {
      it.signature == signature
        and note.homes.has(signature)
        and (signature == note.written_on or it.tops.any(top => belongs_to(top, note)))
    }
  }

  homes = Set.of(note.homes)
  var owners = Set<Signature>(), spelled = note.written_under()
  for it in sketches {
    if not homes.has(it.signature) { continue }
    if it.signature == note.written_on or any_belongs_to(it.tops, note, edit spelled) {
      owners.add(it.signature)
    }
  }

  owners
}

pub fn own_notes(placed: [PlacedNote], signature: Signature) -> List<Note> {
  claim if placed.all_distinct(it => it.note.id) { result.all_distinct(it => it.id) }

  placed.filter(it => it.owners.has(signature)).map(it => it.note)
}

// A bug gets every note that's about it, and never one that isn't.
pub proof fn each_group_gets_just_its_own(notes: [Note], groups: [Group], at: Int) {
  require 0 <= at < groups.size and groups.all_distinct(it => it.signature)

  spec placed = place_notes(notes, groups)
  spec own = own_notes(placed, groups[at].signature)
  claim every note in notes {
    if is_own(note, groups[at]) { own.has(note) }
  }

  claim every note in own { notes.has(note) and is_own(note, groups[at]) }

  prove every number, note in notes {
    placed[number].owners.has(groups[at].signature) == is_own(note, groups[at])
  }

  prove every note in own {
    any it in placed {
      identical(it.note, note) and it.owners.has(groups[at].signature)
    }
  }
}

// Returns the rest of the notes that reach a group, so that each can still be read there.
pub fn other_notes(work: Triage, signature: Signature, own: [Note]) -> List<Note> {
  claim every note in work.notes {
    if note.homes.has(signature) { own.has(note) or result.has(note) }
  }

  claim every note in result {
    work.notes.has(note) and note.homes.has(signature) and not own.has(note)
  }

  claim if work.notes.all_distinct(it => it.id) { result.all_distinct(it => it.id) }

  work.notes_on(signature).filter(note => not own.has(note))
}

// Between its own notes and the folded ones, a group shows each note that reaches it exactly once.
// That goes by the notes' ids, which are random and so don't repeat.
pub proof fn each_note_shows_once(work: Triage, groups: [Group], signature: Signature) {
  require work.notes.all_distinct(it => it.id)

  spec own = own_notes(place_notes(work.notes, groups), signature)
  spec folded = other_notes(work, signature, own)
  claim own.all_distinct(it => it.id) and folded.all_distinct(it => it.id)
  claim every note in own {
    every other in folded { note.id != other.id }
  }

  claim every note in work.notes {
    (own.has(note) or folded.has(note)) == note.homes.has(signature)
  }

  prove place_notes(work.notes, groups).all_distinct(it => it.note.id)
  prove every note in own { work.notes.has(note) and note.homes.has(signature) }
}
