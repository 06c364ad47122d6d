// A box in the tree only has room for a function's class and method.

// Returns a name that could stand for none of the other functions that are `shown`.
pub fn short_name(function: Str, shown: [Text]) -> Text {
  for name in abbreviations(function) {
    if not shown.any(other => other != function and can_stand_for(name, other)) { return name }
  }

  function
}

pub proof fn no_two_share_a_name(one: Text, another: Text, shown: [Text]) {
  require shown.has(one), shown.has(another), one != another
  claim short_name(one, shown) != short_name(another, shown)
}

fn can_stand_for(name: Text, function: Text) -> Bool {
  name == function or abbreviations(function).has(name)
}

// The class and the method come first. Then come the method with its parameters, which tell
// overloads apart, and more and more of the package.
fn abbreviations(function: Str) -> List<Text> {
  parts = parts_of(function)
  if parts.size <= 2 { return [] }

  (class, method) = (parts[parts.size - 2], parts[parts.size - 1])
  bare = if method.starts_with("(") { method[..] } else { method.cut('(').0 }
  var names: List<Text> = ["{class}.{bare}"]
  if bare != method { names.push(method) }
  for start in reverse 1..parts.size - 1 { names.push(parts[start..].join(".")) }
  names
}

// Cuts a name at its dots, but not in brackets, as in "load(Feed.kt)", or before a number, as in
// "load.cold.1".
fn parts_of(function: Str) -> List<Text> {
  var parts = List<Text>(), depth = 0
  for piece in function.split('.') {
    if parts.is_empty()
        or (depth <= 0 and piece.bytes.first() is some(first) and not first.is_digit()) {
      parts.push(piece)
    } else {
      parts[parts.size - 1].add(".{piece}")
    }

    depth += piece.bytes.count(it => it is '(' | '[' | '<')
      - piece.bytes.count(it => it is ')' | ']' | '>')
  }

  parts
}
