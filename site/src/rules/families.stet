// Which of the loaded functions are in a family, and which of those it decides.
import ./report { Report }
import ./verdicts { Subject, Verdicts }

// Returns each function in any of the stacks once, in code point order.
pub fn functions_in(reports: [Report]) -> List<Text> {
  var found = Set<Text>()
  for report in reports {
    for function in report.stack { found.add(function) }
  }

  found.into_list().sorted()
}

// Returns a function's name up to and including its first "." or "::", or else all of it.
pub fn likely_family(function: Str) -> Text {
  ends = [".", "::"].filter_map(mark => function.find_bytes(mark).map(at => at + mark.size))
  function[..ends.min() else function.size]
}

// An exception goes by its own verdict or a longer family's, whatever this family is given.
pub data Member { function: Text, exception: Subject? }

pub fn members_of(family: Str, functions: [Text], verdicts: Verdicts) -> List<Member> {
  functions.filter(it => it.starts_with(family)).map(function => {
    Member { function, exception: exception_to(family, function, verdicts) }
  })
}

fn exception_to(family: Str, function: Str, verdicts: Verdicts) -> Subject? {
  if verdicts.functions.has(function) { return :function(function) }
  longest = try verdicts.family_of(function)
  if longest.size > family.size { :family(longest) } else { none }
}

// Returns each judged family with the number of functions that it decides, in code point order.
pub fn count_decided(functions: [Text], verdicts: Verdicts) -> List<(Text, Int)> {
  deciders = functions.filter_map(it => verdicts.deciding_family(it))
  verdicts.families.keys().sorted().map(family => (family, deciders.count(it => it == family)))
}
