import random
import ./callers { Branch }
import ./release { Release }
import ./report { Report }
import ./verdicts { Subject, Verdict, Verdicts, with_verdict }

// Builds a report from a stack that's written as "abort free Feed.load".
pub fn crash(installation: Str, release: Str, stack: Str) -> Report {
  Report {
    id: "{installation} {release} {stack}",
    installation,
    release: version(release),
    error: "SIGABRT",
    stack: names(stack),
  }
}

pub fn version(text: Str) -> Release { Release.parse(text) else panic("not a release") }

pub fn names(words: Str) -> List<Text> { words.words().list().map(word => Text(word)) }

// A trunk whose reports are all counted.
pub fn trunk_with(reports: [Report]) -> Branch { Branch { function: none, reports, older: [] } }

// In the tests' shorthand, "sys.*" is the family `sys.`, and a name with no star is a function.
pub fn subject_of(word: Str) -> Subject {
  :family(word.strip_suffix("*") else return :function(word))
}

// Builds verdicts from three lists of names, such as `bystanders: "abort free sys.*"`.
pub fn judged(culprits: Str = "", bystanders: Str = "", with_callers: Str = "") -> Verdicts {
  var verdicts = Verdicts {}
  for name in culprits.words() {
    verdicts = with_verdict(verdicts, subject_of(name), :culprit)
  }

  for name in bystanders.words() {
    verdicts = with_verdict(verdicts, subject_of(name), :bystander)
  }

  for name in with_callers.words() {
    verdicts = with_verdict(verdicts, subject_of(name), :with_caller)
  }

  verdicts
}

// Generated crashes draw on few names, so that their stacks and phones overlap.
pub type Function = abort | free | index | feed | chat
pub type Phone = ann | bo | cy
pub type Minor = Int where 8 <= it <= 11
pub data Crash { phone: Phone, minor: Minor, stack: List<Function> }

// These families nest, and one has the same text as a function.
pub type Family = a | f | fe | fre | free
pub type Target = function(Function) | family(Family)

pub fn Target.subject(self) -> Subject {
  match self {
    :function(it) => :function(it.name)
    :family(it) => :family(it.name)
  }
}

pub fn verdicts_from(rulings: [(Target, Verdict)]) -> Verdicts {
  var verdicts = Verdicts {}
  for (target, verdict) in rulings { verdicts = with_verdict(verdicts, target.subject(), verdict) }
  verdicts
}

// Four functions of a system library, under three of an app's.
pub fn library_crashes() -> List<Report> {
  stacks = [
    "sys.free sys.pool app.feed main", "sys.abort app.feed main", "sys.free app.chat main",
    "sys.list.at app.chat main", "sys.list.at app.photo main", "sys.free sys.abort", "system main",
  ]
  stacks.map(stack => crash(stack, "1.0", stack))
}

// Feed was fixed in 4.10, login has always crashed, and poll is new.
pub fn aging_crashes() -> List<Report> {
  [
    crash("ann", "4.9", "free feed main"),
    crash("bo", "4.9", "free feed main"),
    crash("cy", "4.9", "free feed main"),
    crash("ann", "4.10", "free chat main"),
    crash("ann", "5.0", "free chat main"),
    crash("di", "4.9", "login main"),
    crash("fay", "4.10.0", "login main"),
    crash("ed", "5.0", "login main"),
    crash("gil", "5.0", "poll main"),
  ]
}

// Each stack has a function from each of ten libraries out of 30, and then one of 200 callers.
pub fn deep_crashes(count: Int) -> List<Report> {
  List.filled_by(count, at => {
    top = List.filled_by(10, depth => "library{(at + depth) % 30}.function{at % 7}").join(" ")
    crash("phone{at}", "1.0", "{top} caller{at % 200} main")
  })
}

pub fn reports_from(crashes: [Crash]) -> List<Report> {
  var reports = List<Report>()
  for number, it in crashes {
    stack = it.stack.map(function => Text(function.name)).join(" ")
    reports.push(Report { ..crash(it.phone.name, "4.{it.minor}", stack), id: "{number}" })
  }

  reports
}

pub fn draw_reports(edit rng: random.Rng) -> List<Report> {
  reports_from(List.filled_by(4, _ => {
    stack = List.filled_by(3, _ => Function.all[rng.below(Function.all.size)])
    Crash { phone: :ann, minor: 9, stack }
  }))
}

// Each report has its own phone. Its stack is `abort`, one of the screens, and then the `rest`.
pub fn screen_crashes(count: Int, screens: Int, rest: Str) -> List<Report> {
  List.filled_by(count, at => {
    Report { ..crash("i{at}", "1.0", "abort com.app.Screen{at % screens}.load {rest}"), id: "{at}" }
  })
}

// A run of a stack, with one function from each of a package's classes.
pub fn methods_in(package: Str, count: Int) -> Text {
  List.filled_by(count, at => "{package}.Class{at}.method").join(" ")
}
