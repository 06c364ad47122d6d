// Which of the loaded functions are in a family, and which of those it decides.
import ./report { Report }
import ./verdicts { Subject, Verdict, Verdicts, is_longest_match, with_verdict }

// Returns each function in any of the stacks once, in code point order.
pub fn functions_in(reports: [Report]) -> List<Text> {
  claim every function: Text {
    result.has(function) == any it in reports { it.stack.has(function) }
  }

  claim every later in 0..result.size {
    every earlier in 0..later { result[earlier] < result[later] }
  }

  var found = Set<Text>()
  for done, report in reports {
    invariant every function: Text {
      found.has(function) == any it in reports[..done] { it.stack.has(function) }
    }

    found.extend(report.stack)
  }

  found.into_list().sorted()
}

// Returns a function's name up to and including its first "." or "::", or else all of it.
pub fn likely_family(function: Str) -> Text {
  ends = [".", "::"].filter_map(mark => function.find_bytes(mark).map(at => at + mark.size))
  function[..ends.min() else function.size]
}

// An exception goes by its own verdict or a longer family's, whatever this family is given.
pub data Member { function: Text, exception: Subject? }

pub fn members_of(family: Str, functions: [Text], verdicts: Verdicts) -> List<Member> {
  claim result.map(it => it.function) == functions.filter(it => it.starts_with(family))

  // The members that aren't exceptions are just those that the family would then decide.
  claim every it in result {
    every verdict: Verdict {
      after = with_verdict(verdicts, :family(family), verdict)
      (it.exception is none) == decides(family, it.function, after)
    }
  }

  functions.filter(it => it.starts_with(family)).map(function => {
    Member { function, exception: exception_to(family, function, verdicts) }
  })
}

spec fn decides(family: Str, function: Str, verdicts: Verdicts) -> Bool {
  not verdicts.functions.has(function) and is_longest_match(family, function, verdicts.families)
}

fn exception_to(family: Str, function: Str, verdicts: Verdicts) -> Subject? {
  if verdicts.functions.has(function) { return :function(function) }
  longest = try verdicts.family_of(function)
  if longest.size > family.size { :family(longest) } else { none }
}

// Returns each judged family with the number of functions that it decides, in code point order.
pub fn count_decided(functions: [Text], verdicts: Verdicts) -> List<(Text, Int)> {
  claim result.map(row => row.0) == verdicts.families.keys().sorted()
  claim every row in result { row.1 == functions.count(it => decides(row.0, it, verdicts)) }

  deciders = functions.map(it => verdicts.deciding_family(it))
  prove every family: Text {
    deciders.count(it => it == family) == functions.count(it => decides(family, it, verdicts))
  }

  verdicts.families.keys().sorted().map(family => (family, deciders.count(it => it == family)))
}
