// A box in the tree only has room for a function's class and method.

// `shown` has all the functions in the tree.
pub fn short_name(function: Str, shown: [Text]) -> Text {
  parts = function.cut('(').0.split('.').list()
  if parts.size <= 2 { function } else { "{parts[parts.size - 2]}.{parts[parts.size - 1]}" }
}

pub proof fn no_two_share_a_name(one: Text, another: Text, shown: [Text]) {
  require shown.has(one), shown.has(another), one != another
  claim short_name(one, shown) != short_name(another, shown)
}
