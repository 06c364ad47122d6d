// A version of the app, such as 4.10.2.

// Releases compare number by number, so 4.9 comes before 4.10. Zeros at the end aren't kept, which
// makes 4.10 and 4.10.0 the same release.
pub type Release { numbers: List<Int> }
pub Release is Ordered

pub Release is Shown {
  fn text(self) -> Text { @name() }
}

pub Release is FromText {
  misfit = "must be numbers with dots between them, such as 4.10.2"

  fn read(text: Str) -> Release? { Release.parse(text) }
}

// Returns none unless the text is whole numbers with dots between them.
pub fn Release.parse(text: Str) -> Release? {
  var numbers = List<Int>()
  for part in text.split('.') { numbers.push(try part.parse_digits(10)) }
  while numbers.last() == 0 { _ = numbers.pop() }
  Release { numbers }
}

// Writes at least two numbers, as in 5.0.
pub fn Release.name(self) -> Text {
  padding = List.filled(max(2 - @numbers.size, 0), 0)
  (@numbers + padding).map(number => "{number}").join(".")
}
