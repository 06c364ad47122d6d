fn release(text: Str) -> Release { Release.parse(text) else panic("not a release") }

test "releases are ordered by their numbers, and not as text" {
  expect release("4.9") < release("4.10")
  expect release("4.10") < release("4.10.1")
  expect release("4.10.1") < release("5")
}

test "zeros at the end make no difference" {
  expect release("4.10.0") == release("4.10")
  expect release("5.0.0").name() == "5.0" and release("0").name() == "0.0"
  expect release("412.0.0.22").name() == "412.0.0.22"
}

test "anything else is refused" {
  expect Release.parse(each("", "4.", ".4", "v4", "4.-1", "4.1 beta", "99999999999999999999"))
    is none
}

test "a name reads back as the same release" (first: u8, rest: List<u8>) {
  original = release(([first] + rest).map(number => "{number}").join("."))
  expect Release.parse(original.name()) == original
}
