// An engineer's work: the verdicts, and the notes that follow the groups as those change.
import json { Json }
import ./regrouping { Move, moves_between }
import ./report { Report }
import ./signature_cache { SignatureCache }
import ./verdicts {
  Signature, Subject, Verdict, Verdicts, could_be_named, signature_of, with_verdict,
  without_idle_culprits,
}

pub data Note {
  id: Text,
  text: Text,
  written_at: Moment,
  written_on: Signature,
  // The verdicts that made that group. They tell which of the reports that come later belong to it.
  functions_then: Map<Text, Verdict> = Map(),
  families_then: Map<Text, Verdict> = Map(),
  // The groups that show the note now: the one that it was written on, or else its successors.
  homes: List<Signature>,
}

// The two kinds of verdict are saved side by side, so that work from before families still opens.
pub Note is Json {
  functions_then as "written_under"
  families_then as "written_under_families"
}

pub fn Note.written_under(self) -> Verdicts {
  Verdicts { functions: @functions_then, families: @families_then }
}

// The stack would have been in the group that the note was written on.
pub spec fn belongs_to(stack: [Text], note: Note) -> Bool {
  signature_of(stack, note.written_under()) == note.written_on
}

// Other files can only change a verdict by `judge`, so they can't leave a note behind.
pub type Triage {
  functions: Map<Text, Verdict> = Map(),
  families: Map<Text, Verdict> = Map(),
  pub readonly notes: List<Note> = [],
}

pub Triage is Json { functions as "verdicts" }

pub fn Triage.new() -> Triage { Triage {} }

pub fn Triage.verdicts(self) -> Verdicts { Verdicts { functions: @functions, families: @families } }

// Gives a function or a family its verdict, or withdraws the verdict if that's none.
pub fn Triage.judge(edit self, reports: [Report], subject: Subject, verdict: Verdict?) {
  claim @verdicts().given_to(subject) == verdict
  claim every other: Subject {
    other == subject or @verdicts().given_to(other) == (old @verdicts()).given_to(other)
  }

  claim identical(@verdicts(), with_verdict(old @verdicts(), subject, verdict))

  // No note is lost or reworded.
  claim @notes.size == old @notes.size
  claim every at, was in old @notes { @notes[at] == Note { ..was, homes: @notes[at].homes } }

  claim every at, was in old @notes {
    follows_reports(was.homes, @notes[at].homes, reports, old @verdicts(), @verdicts())
  }

  // A note is never left without a home, whichever reports are loaded.
  claim every at, was in old @notes { was.homes.is_empty() or not @notes[at].homes.is_empty() }

  claim every at, was in old @notes {
    if is_with_its_reports(was, reports, old @verdicts()) {
      is_with_its_reports(@notes[at], reports, @verdicts())
    }
  }

  after = with_verdict(@verdicts(), subject, verdict)
  moves = moves_between(reports, @verdicts(), after)
  @notes = @notes.map(note => Note { ..note, homes: successors(note.homes, moves) })
  (@functions, @families) = (after.functions, after.families)
}

// Every report of the group that the note was written on is now in a group that shows the note.
spec fn is_with_its_reports(note: Note, reports: [Report], verdicts: Verdicts) -> Bool {
  every report in reports {
    if belongs_to(report.stack, note) { note.homes.has(signature_of(report.stack, verdicts)) }
  }
}

// Brings each note to the reports of its group that weren't loaded when the group split.
pub fn Triage.catch_up(edit self, reports: [Report]) {
  claim identical(@verdicts(), old @verdicts())
  claim every note in @notes { is_with_its_reports(note, reports, @verdicts()) }

  // No note is lost or reworded, or leaves a home. Its new homes all have reports of its group.
  claim @notes.size == old @notes.size
  claim every at, was in old @notes { @notes[at] == Note { ..was, homes: @notes[at].homes } }
  claim every at, was in old @notes { @notes[at].homes.starts_with(was.homes) }
  claim every at, was in old @notes {
    every home in @notes[at].homes {
      was.homes.has(home) or any report in reports {
        belongs_to(report.stack, was) and signature_of(report.stack, @verdicts()) == home
      }
    }
  }

  @notes = @notes.map(note => {
    Note { ..note, homes: note.homes + missing_homes(note, reports, @verdicts()) }
  })
}

fn missing_homes(note: Note, reports: [Report], verdicts: Verdicts) -> List<Signature> {
  claim every home: Signature {
    result.has(home)
      == (not note.homes.has(home) and any report in reports {
        belongs_to(report.stack, note) and signature_of(report.stack, verdicts) == home
      })
  }

  var earlier = SignatureCache(note.written_under()), present = SignatureCache(verdicts)
  var now = Set<Signature>()
  for done, report in reports {
    invariant every home: Signature {
      now.has(home) == any it in reports[..done] {
        belongs_to(it.stack, note) and signature_of(it.stack, verdicts) == home
      }
    }

    if could_be_named(report.stack, note.written_on)
        and earlier.signature_of(report.stack) == note.written_on {
      now.add(present.signature_of(report.stack))
    }
  }

  missing = now.difference(Set.of(note.homes))
  prove every home: Signature {
    missing.has(home) == (now.has(home) and not note.homes.has(home))
  }

  missing.into_list()
}

// Says exactly which homes a note has, once the verdicts have changed from `before` to `after`.
spec fn follows_reports(
  old_homes: [Signature],
  homes: [Signature],
  reports: [Report],
  before: Verdicts,
  after: Verdicts,
) -> Bool {
  // Wherever a report goes, the notes of the group that it was in go too.
  reaches_successors = every report in reports {
    if old_homes.has(signature_of(report.stack, before)) {
      homes.has(signature_of(report.stack, after))
    }
  }

  // A home that has no reports is kept, in case they're loaded later.
  waits_for_reports = every home in old_homes {
    if is_vacant(home, reports, before) { homes.has(home) }
  }

  // A note goes nowhere else, and doesn't stay in a home that all its reports have left.
  goes_nowhere_else = every home in homes {
    (old_homes.has(home) and is_vacant(home, reports, before)) or any report in reports {
      old_homes.has(signature_of(report.stack, before))
        and signature_of(report.stack, after) == home
    }
  }

  reaches_successors and waits_for_reports and goes_nowhere_else
}

spec fn is_vacant(home: Signature, reports: [Report], verdicts: Verdicts) -> Bool {
  every report in reports { signature_of(report.stack, verdicts) != home }
}

// A home that has no reports is kept, in case they're loaded later.
fn successors(homes: [Signature], moves: [Move]) -> List<Signature> {
  claim every move in moves {
    if homes.has(move.from) { result.has(move.to) }
  }

  claim every home in homes {
    result.has(home) or any move in moves { move.from == home }
  }

  claim every home in result {
    (homes.has(home) and every move in moves { move.from != home })
      or any move in moves { homes.has(move.from) and move.to == home }
  }

  // A note on a shared helper may have thousands of homes, so neither list is searched.
  old_homes = Set.of(homes)
  var found = copy old_homes
  for done, move in moves {
    invariant every home: Signature {
      found.has(home) == (homes.has(home) and every it in moves[..done] { it.from != home })
    }

    found.swap_remove(move.from)
  }

  for done, move in moves {
    invariant every it in moves[..done] {
      if homes.has(it.from) { found.has(it.to) }
    }

    invariant every home in homes {
      found.has(home) or any it in moves { it.from == home }
    }

    invariant every home in found {
      (homes.has(home) and every it in moves { it.from != home })
        or any it in moves { homes.has(it.from) and it.to == home }
    }

    if old_homes.has(move.from) { found.add(move.to) }
  }

  found.into_list()
}

// Adds a note about a group as it was under the `earlier` verdicts. It may have split since.
pub fn Triage.add_note(
  edit self,
  id: Str,
  signature: Signature,
  text: Str,
  now: Moment,
  reports: [Report],
  earlier: Verdicts,
) {
  claim identical(@verdicts(), old @verdicts())
  claim @notes.size == old @notes.size + 1 and @notes.starts_with(old @notes)
  claim @notes.last() is some(note)
    and note.id == id
    and note.text == text
    and note.written_on == signature
    and follows_reports([signature], note.homes, reports, earlier, @verdicts())

  // The note knows its group's reports, even those that are yet to be loaded.
  claim @notes.last() is some(note) and every report: Report {
    signature_of(report.stack, note.written_under()) == signature_of(report.stack, earlier)
  }

  claim @notes.last() is some(note) and is_with_its_reports(note, reports, @verdicts())

  kept = without_idle_culprits(earlier)
  homes = successors([signature], moves_between(reports, earlier, @verdicts()))
  @notes.push(Note {
    id,
    text,
    written_at: now,
    written_on: signature,
    functions_then: kept.functions,
    families_then: kept.families,
    homes,
  })
}

pub fn Triage.delete_note(edit self, id: Str) {
  claim identical(@verdicts(), old @verdicts())
  claim @notes == (old @notes).filter(note => note.id != id)

  @notes.retain(note => note.id != id)
}

pub fn Triage.notes_on(self, signature: [Text]) -> List<Note> {
  claim every note in @notes { result.has(note) == note.homes.has(signature) }

  // No note is repeated, and none is made up.
  claim every note in result {
    result.count(it => it == note) == @notes.count(it => it == note)
  }

  @notes.filter(note => note.homes.has(signature))
}
