import ./groups { group }
import ./helpers { Crash, Function, crash, names, reports_from }
import ./verdicts { title_of }

fn crashes() -> List<Report> {
  [
    crash("ann", "4.9", "free feed main"),
    crash("bo", "4.9", "free chat main"),
    crash("cy", "4.9", "abort free photo main"),
    crash("di", "4.9", "login main"),
  ]
}

fn noted(signature: Str) -> Triage {
  var triage = Triage()
  triage.add_note("1", names(signature), "Only on tablets", Clock.now(), crashes(), Map())
  triage
}

fn groups_with_notes(triage: Triage) -> List<Text> {
  group(crashes(), triage.verdicts)
    .filter(it => not triage.notes_on(it.signature).is_empty())
    .map(it => title_of(it.signature))
    .sorted()
}

test "a note goes to each part of a group that splits, and to no other group" {
  var triage = noted("free")
  triage.judge(crashes(), "free", :bystander)
  expect groups_with_notes(triage) == ["chat", "feed"]
  expect triage.notes[0].written_on == ["free"]
}

test "it reaches a successor whose reports joined the group after it was written" {
  var triage = noted("free")
  triage.judge(crashes(), "abort", :bystander)
  triage.judge(crashes(), "free", :with_caller)
  expect groups_with_notes(triage) == ["free ← chat", "free ← feed", "free ← photo"]
}

test "it follows its reports to the group of bystanders, and back" {
  var triage = noted("login")
  triage.judge(crashes(), "login", :bystander)
  triage.judge(crashes(), "main", :bystander)
  expect groups_with_notes(triage) == ["Only bystanders"]
  triage.judge(crashes(), "login", none)
  expect groups_with_notes(triage) == ["login"]
}

test "a note waits for reports that haven't been loaded" {
  var triage = noted("login")
  triage.judge([], "free", :bystander)
  expect groups_with_notes(triage) == ["login"]
}

test "a note keeps a home that has no reports, while its other homes split" {
  var triage = noted("free")
  triage.judge(crashes(), "free", :bystander)
  triage.judge(crashes()[..1], "feed", :with_caller)
  expect groups_with_notes(triage) == ["chat", "feed ← main"]
}

test "a note doesn't stay behind in a group that has split, or reach reports that were never in it" {
  var triage = noted("free")
  triage.judge(crashes(), "free", :bystander)
  triage.judge(crashes(), "abort", :bystander)
  triage.judge(crashes(), "free", :with_caller)
  expect triage.notes_on(["free"]).is_empty()
  expect groups_with_notes(triage) == ["free ← chat", "free ← feed"]
}

test "a note shows once on a group that its successors merge into" {
  var triage = noted("free")
  for function in ["free", "feed", "chat"] { triage.judge(crashes(), function, :bystander) }
  expect triage.notes_on(["main"]).map(note => note.id) == ["1"]
}

test "a note catches up with the reports that were in its group, by the verdicts of that time" {
  var triage = Triage()
  triage.judge([], "abort", :bystander)
  triage.add_note("1", ["free"], "Only on tablets", Clock.now(), [], copy triage.verdicts)
  triage.judge([], "abort", :with_caller)
  triage.judge([], "free", :bystander)
  triage.catch_up(crashes())
  expect groups_with_notes(triage) == ["abort ← photo", "chat", "feed"]
}

test "a verdict is quick, though its notes have spread to thousands of groups" {
  reports = List.filled_by(20_000, at => crash("ann", "4.9", "abort caller{at} main"))
  var triage = Triage()
  for id in 0..30 {
    triage.add_note("{id}", ["abort"], "", Clock.now(), [], Map())
  }

  triage.judge(reports, "abort", :bystander)
  triage.judge(reports, "caller7", :with_caller)
  expect triage.notes_on(["caller7", "main"]).size == 30 and triage.notes_on(["caller7"]).is_empty()
}

type Step = judge(Function, Verdict?) | write(u8)
type Steps = List<Step> where it.size <= 16

// The model pins each note to reports, and spreads it to every report that shares their group.
test "notes show where a plain model puts them" (crashes: List<Crash>, steps: Steps) {
  reports = reports_from(crashes)
  var triage = Triage(), pins = List<Set<Text>>()
  for step in steps {
    match step {
      :judge(function, verdict) => triage.judge(reports, function.name, verdict)
      :write(at) => {
        chosen = reports.get(Int(at) % max(reports.size, 1)) else continue
        verdicts = copy triage.verdicts
        signature = signature_of(chosen.stack, verdicts)
        triage.add_note("{pins.size}", signature, "", Clock.now(), reports, verdicts)
        pins.push(Set.of([chosen.id]))
      }
    }

    for it in group(reports, triage.verdicts) {
      for number in 0..pins.size {
        is_pinned = it.reports.any(report => pins[number].has(report.id))
        expect triage.notes_on(it.signature).any(note => note.id == "{number}") == is_pinned
        if is_pinned { pins[number].extend(it.reports.map(report => report.id)) }
      }
    }
  }
}
