import ./helpers { Function, names }

// Its name alone makes a signature long.
fn long_name() -> Text { "x".repeat(longest_whole + 1) }

fn labels(signature: [Text], among: [Signature] = []) -> List<Text> {
  short_signature(signature, among).map(part => part.label())
}

fn shortened(words: Str, others: [Str]) -> Text {
  among = others.map(it => names("{long_name()} {it}"))
  labels(names("{long_name()} {words}"), among)[1..].join(" ")
}

test "a long signature keeps its ends, and the functions where it parts from the others" {
  expect shortened("a b c d e f g", []) == "(6 more) g"
  expect shortened("a b c d e f g", ["a b c z e f g"]) == "(3 more) d (2 more) g"
  expect shortened("a b c d e f g", ["z", "a b c d z", "a b c d e f g"]) == "a (3 more) e f g"
}

test "a short signature stays whole" {
  signature = names(each("", "a", "a b c d e f g"))
  expect labels(signature) == signature
}

test "no two signatures in a list read the same" (stacks: List<List<Function>>) {
  among = Set.of(stacks.map(stack => [long_name()] + stack.map(it => Text(it.name)))).into_list()
  expect Set.of(among.map(it => labels(it, among))).size == among.size
}
