import ./helpers { version }

test "releases are ordered by their numbers, and not as text" {
  expect version("4.9") < version("4.10")
  expect version("4.10") < version("4.10.1")
  expect version("4.10.1") < version("5")
}

test "zeros at the end make no difference" {
  expect version("4.10.0") == version("4.10")
  expect version("5.0.0").name() == "5.0" and version("0").name() == "0.0"
  expect version("412.0.0.22").name() == "412.0.0.22"
}

test "anything else is refused" {
  expect Release.parse(each("", "4.", ".4", "v4", "4.-1", "4.1 beta", "99999999999999999999"))
    is none
}

test "a name reads back as the same release" (first: u8, rest: List<u8>) {
  original = version(([first] + rest).map(number => "{number}").join("."))
  expect Release.parse(original.name()) == original
}

type Number = Int where 0 <= it <= 11
type Numbers = List<Number> where 1 <= it.size <= 4

test "releases compare as their numbers do, with zeros for any that are missing" (
  a: Numbers,
  b: Numbers,
) {
  (first, second) = (version(a.map(it => "{it}").join(".")), version(b.map(it => "{it}").join(".")))
  (left, right) =
    (List.filled_by(4, at => a.get(at) else 0), List.filled_by(4, at => b.get(at) else 0))
  expect (first < second, first == second) == (left < right, left == right)
}
