import ./release { Release }
import ./report { Report }
import ./verdicts { Verdicts }

// Builds a report from a stack that's written as "abort free Feed.load".
pub fn crash(installation: Str, release: Str, stack: Str) -> Report {
  Report {
    id: "{installation} {release} {stack}",
    installation,
    release: Release.parse(release) else panic("not a release"),
    error: "SIGABRT",
    stack: names(stack),
  }
}

pub fn names(words: Str) -> List<Text> { words.words().list().map(word => Text(word)) }

// Builds verdicts from three lists of names, such as `bystanders: "abort free"`.
pub fn judged(culprits: Str = "", bystanders: Str = "", with_callers: Str = "") -> Verdicts {
  var verdicts = Verdicts()
  for name in culprits.words() { verdicts[name] = :culprit }
  for name in bystanders.words() { verdicts[name] = :bystander }
  for name in with_callers.words() { verdicts[name] = :with_caller }
  verdicts
}
