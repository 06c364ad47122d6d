import random
import ./release { Release }
import ./report { Report }
import ./verdicts { Verdicts }

// Builds a report from a stack that's written as "abort free Feed.load".
pub fn crash(installation: Str, release: Str, stack: Str) -> Report {
  Report {
    id: "{installation} {release} {stack}",
    installation,
    release: Release.parse(release) else panic("not a release"),
    error: "SIGABRT",
    stack: names(stack),
  }
}

pub fn names(words: Str) -> List<Text> { words.words().list().map(word => Text(word)) }

// Builds verdicts from three lists of names, such as `bystanders: "abort free"`.
pub fn judged(culprits: Str = "", bystanders: Str = "", with_callers: Str = "") -> Verdicts {
  var verdicts = Verdicts()
  for name in culprits.words() { verdicts[name] = :culprit }
  for name in bystanders.words() { verdicts[name] = :bystander }
  for name in with_callers.words() { verdicts[name] = :with_caller }
  verdicts
}

// Generated crashes draw on few names, so that their stacks and phones overlap.
pub type Function = abort | free | index | feed | chat
pub type Phone = ann | bo | cy
pub type Minor = Int where 8 <= it <= 11
pub data Crash { phone: Phone, minor: Minor, stack: List<Function> }

pub fn reports_from(crashes: [Crash]) -> List<Report> {
  var reports = List<Report>()
  for number, it in crashes {
    stack = it.stack.map(function => Text(function.name)).join(" ")
    reports.push(Report { ..crash(it.phone.name, "4.{it.minor}", stack), id: "{number}" })
  }

  reports
}

pub fn draw_reports(edit rng: random.Rng) -> List<Report> {
  reports_from(List.filled_by(4, _ => {
    stack = List.filled_by(3, _ => Function.all[rng.below(Function.all.size)])
    Crash { phone: :ann, minor: 9, stack }
  }))
}
