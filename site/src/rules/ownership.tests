import ./groups { group }
import ./helpers { Crash, Target, crash, judged, reports_from, version }
import ./verdicts { Verdict }

test "placing notes is quick, though each of them reaches all of 20,000 reports" {
  reports = List.filled_by(20_000, at => crash("ann", "4.9", "free caller{at % 200} main line{at}"))
  var work = Triage()
  work.judge([], :function("free"), :bystander)
  for at in 0..100 {
    work.judge([], :function("other{at}"), :bystander)
    work.add_note("{at}", ["caller{at}"], "", Clock.now(), [], work.verdicts())
  }

  work.judge(reports, :function("free"), none)
  work.judge(reports, :function("free"), :with_caller)
  placed = place_notes(work.notes, group(reports, work.verdicts()))
  own = own_notes(placed, ["free", "caller7"])
  expect own.map(it => it.id) == ["7"] and other_notes(work, ["free", "caller7"], own).size == 99
}

type Step = judge(Target, Verdict?) | write(u8)
type Steps = List<Step> where it.size <= 16

// The model remembers which reports were in each note's group, and never looks at a stack.
test "notes are sorted as a plain model sorts them" (crashes: List<Crash>, steps: Steps) {
  reports = reports_from(crashes)
  var work = Triage(), subjects = Map<Text, Group>()
  for number, step in steps {
    match step {
      :judge(target, verdict) => work.judge(reports, target.subject(), verdict)
      :write(at) => {
        choices = group(reports, work.verdicts())
        chosen = choices.get(Int(at) % max(choices.size, 1)) else continue
        work.add_note("{number}", chosen.signature, "", Clock.now(), reports, work.verdicts())
        subjects["{number}"] = chosen
      }
    }

    groups = group(reports, work.verdicts())
    placed = place_notes(work.notes, groups)
    for bug in groups {
      var own = List<Note>(), others = List<Note>()
      for note in work.notes_on(bug.signature) {
        subject = subjects.get(note.id) else panic("every note has a subject")
        if subject.signature == bug.signature or bug.reports.any(it => subject.reports.has(it)) {
          own.push(note)
        } else {
          others.push(note)
        }
      }

      expect own_notes(placed, bug.signature) == own
      expect other_notes(work, bug.signature, own) == others
    }
  }
}

test "a note stays its group's own when the reports that it's about aren't counted" {
  reports = [crash("ann", "4.9", "free feed"), crash("bo", "5.0", "free chat")]
  var work = Triage()
  work.add_note("1", ["feed"], "", Clock.now(), reports, judged(bystanders: "free"))
  placed = place_notes(work.notes, group(reports, work.verdicts(), version("5.0")))
  expect own_notes(placed, ["free"]).map(it => it.id) == ["1"]
}
