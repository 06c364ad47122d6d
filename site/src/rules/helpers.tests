import ./release { Release }
import ./report { Report }

// Builds a report from a stack that's written as "abort free Feed.load".
pub fn crash(installation: Str, release: Str, stack: Str) -> Report {
  Report {
    id: "{installation} {release} {stack}",
    installation,
    release: Release.parse(release) else panic("not a release"),
    error: "SIGABRT",
    stack: names(stack),
  }
}

pub fn names(words: Str) -> List<Text> { words.words().list().map(word => Text(word)) }
