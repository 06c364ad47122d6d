import ./groups { group }
import ./helpers { Crash, Target, crash, deep_crashes, judged, names, reports_from }
import ./verdicts { title_of }

// Each stack has one report. Free has three callers, though abort hides one of them.
fn four_stacks() -> List<Report> {
  [
    crash("ann", "4.9", "free feed main"),
    crash("bo", "4.9", "free chat main"),
    crash("cy", "4.9", "abort free photo main"),
    crash("di", "4.9", "login main"),
  ]
}

fn noted(signature: Str) -> Triage {
  var triage = Triage()
  triage.add_note("1", names(signature), "Only on tablets", Clock.now(), four_stacks(), Verdicts {})
  triage
}

fn groups_with_notes(triage: Triage) -> List<Text> {
  group(four_stacks(), triage.verdicts())
    .filter(it => not triage.notes_on(it.signature).is_empty())
    .map(it => title_of(it.signature))
    .sorted()
}

test "a note goes to each part of a group that splits, and to no other group" {
  var triage = noted("free")
  triage.judge(four_stacks(), :function("free"), :bystander)
  expect groups_with_notes(triage) == ["chat", "feed"]
  expect triage.notes[0].written_on == ["free"]
}

test "it reaches a successor whose reports joined the group after it was written" {
  var triage = noted("free")
  triage.judge(four_stacks(), :function("abort"), :bystander)
  triage.judge(four_stacks(), :function("free"), :with_caller)
  expect groups_with_notes(triage) == ["free ← chat", "free ← feed", "free ← photo"]
}

test "it follows its reports to the group of bystanders, and back" {
  var triage = noted("login")
  triage.judge(four_stacks(), :function("login"), :bystander)
  triage.judge(four_stacks(), :function("main"), :bystander)
  expect groups_with_notes(triage) == ["Only bystanders"]
  triage.judge(four_stacks(), :function("login"), none)
  expect groups_with_notes(triage) == ["login"]
}

test "a note waits for reports that haven't been loaded" {
  var triage = noted("login")
  triage.judge([], :function("free"), :bystander)
  expect groups_with_notes(triage) == ["login"]
}

test "a note keeps a home that has no reports, while its other homes split" {
  var triage = noted("free")
  triage.judge(four_stacks(), :function("free"), :bystander)
  triage.judge(four_stacks()[..1], :function("feed"), :with_caller)
  expect groups_with_notes(triage) == ["chat", "feed ← main"]
}

test "a note doesn't stay behind in a group that has split, or reach reports that were never in it" {
  var triage = noted("free")
  triage.judge(four_stacks(), :function("free"), :bystander)
  triage.judge(four_stacks(), :function("abort"), :bystander)
  triage.judge(four_stacks(), :function("free"), :with_caller)
  expect triage.notes_on(["free"]).is_empty()
  expect groups_with_notes(triage) == ["free ← chat", "free ← feed"]
}

test "a note shows once on a group that its successors merge into" {
  var triage = noted("free")
  for function in ["free", "feed", "chat"] {
    triage.judge(four_stacks(), :function(function), :bystander)
  }

  expect triage.notes_on(["main"]).map(note => note.id) == ["1"]
}

test "a note catches up with the reports that were in its group, by the verdicts of that time" {
  var triage = Triage()
  triage.judge([], :function("abort"), :bystander)
  triage.add_note("1", ["free"], "Only on tablets", Clock.now(), [], triage.verdicts())
  triage.judge([], :function("abort"), :with_caller)
  triage.judge([], :function("free"), :bystander)
  triage.catch_up(four_stacks())
  expect groups_with_notes(triage) == ["abort ← photo", "chat", "feed"]
}

test "a verdict is quick, though its notes have spread to thousands of groups" {
  reports = List.filled_by(20_000, at => crash("ann", "4.9", "abort caller{at} main"))
  var triage = Triage()
  for id in 0..30 {
    triage.add_note("{id}", ["abort"], "", Clock.now(), [], Verdicts {})
  }

  triage.judge(reports, :function("abort"), :bystander)
  triage.judge(reports, :function("caller7"), :with_caller)
  expect triage.notes_on(["caller7", "main"]).size == 30 and triage.notes_on(["caller7"]).is_empty()
}

type Step = judge(Target, Verdict?) | write(u8)
type Steps = List<Step> where it.size <= 16

// The model pins each note to reports, and spreads it to every report that shares their group.
test "notes show where a plain model puts them" (crashes: List<Crash>, steps: Steps) {
  reports = reports_from(crashes)
  var triage = Triage(), pins = List<Set<Text>>()
  for step in steps {
    match step {
      :judge(target, verdict) => triage.judge(reports, target.subject(), verdict)
      :write(at) => {
        chosen = reports.get(Int(at) % max(reports.size, 1)) else continue
        verdicts = triage.verdicts()
        signature = signature_of(chosen.stack, verdicts)
        triage.add_note("{pins.size}", signature, "", Clock.now(), reports, verdicts)
        pins.push(Set.of([chosen.id]))
      }
    }

    for it in group(reports, triage.verdicts()) {
      for number in 0..pins.size {
        is_pinned = it.reports.any(report => pins[number].has(report.id))
        expect triage.notes_on(it.signature).any(note => note.id == "{number}") == is_pinned
        if is_pinned { pins[number].extend(it.reports.map(report => report.id)) }
      }
    }
  }
}

test "a note remembers the families of its time, and the culprits that were exceptions to them" {
  var triage = Triage()
  triage.judge([], :family("f"), :bystander)
  triage.judge([], each(Subject.function("feed"), Subject.family("fe")), :culprit)
  triage.add_note("1", ["feed"], "Only on tablets", Clock.now(), [], triage.verdicts())
  triage.judge([], :family("f"), :with_caller)
  triage.catch_up(four_stacks())
  expect groups_with_notes(triage) == ["free ← feed"]
}

test "work that was saved before families still reads, with the verdicts of its notes" {
  note = `{"id":"1","text":"Hm","written_at":"2027-01-01T00:00:00Z","written_on":["feed"],"written_under":{"free":"bystander"},"homes":[["feed"]]}`
  triage = json.decode<Triage>(`{"verdicts":{"abort":"culprit"},"notes":[` + note + "]}")
  expect triage.verdicts() == judged(culprits: "abort")
  expect triage.notes[0].written_under() == judged(bystanders: "free")
}

test "a verdict is quick, though every stack begins deep in 30 families" {
  reports = deep_crashes(20_000)
  var triage = Triage()
  for number in 0..30 { triage.judge([], :family("library{number}."), :bystander) }
  for id in 0..100 {
    triage.add_note("{id}", ["caller{id}"], "", Clock.now(), [], triage.verdicts())
  }

  triage.catch_up(reports)
  triage.judge(reports, :family("caller7"), :with_caller)
  expect triage.notes_on(["caller7", "main"]).map(it => it.id) == ["7"]
}
