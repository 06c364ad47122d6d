// The names that passed the blame on under any note's verdicts. No note's group depends on what's
// in a stack below the first function that isn't one of them.
import ./triage { Note }
import ./verdicts { Verdict, Verdicts, examined, signature_of }

// Trying every family is slow, so `known` keeps the answer for each function that's been met.
pub type PassedNames { functions: Set<Text>, families: Set<Text>, known: Map<Text, Bool> = Map() }
  claim every function, answer in @known { answer == includes(@functions, @families, function) }

spec fn includes(functions: Set<Text>, families: Set<Text>, function: Str) -> Bool {
  functions.has(function) or any family in families { function.starts_with(family) }
}

// Every function that passes the blame on under these verdicts is one of the names.
pub spec fn PassedNames.covers(self, verdicts: Verdicts) -> Bool {
  every function: Text {
    if verdicts.get(function) is some(:bystander | :with_caller) {
      includes(@functions, @families, function)
    }
  }
}

// The two have the same names, whichever functions each has met.
pub spec fn PassedNames.is_like(self, other: PassedNames) -> Bool {
  identical(@functions, other.functions) and identical(@families, other.families)
}

pub fn passed_by_any(notes: [Note]) -> PassedNames {
  claim every note in notes { result.covers(note.written_under()) }

  var functions = Set<Text>(), families = Set<Text>()
  for done, note in notes {
    invariant every it in notes[..done] {
      has_all_passed(functions, it.functions_then) and has_all_passed(families, it.families_then)
    }

    add_passed(edit functions, note.functions_then)
    add_passed(edit families, note.families_then)
  }

  PassedNames { functions, families }
}

fn add_passed(edit names: Set<Text>, given: Map<Text, Verdict>) {
  claim has_all_passed(names, given)
  claim every name: Text {
    if (old names).has(name) { names.has(name) }
  }

  for name, verdict in given {
    if verdict != :culprit { names.add(name) }
  }
}

spec fn has_all_passed(names: Set<Text>, given: Map<Text, Verdict>) -> Bool {
  every name: Text {
    if given.get(name) is some(:bystander | :with_caller) { names.has(name) }
  }
}

// Returns the stack down to the first function that isn't one of the names.
pub fn PassedNames.top_of(edit self, stack: [Text]) -> List<Text> {
  claim @is_like(old self)
  claim every verdicts: Verdicts {
    if @covers(verdicts) {
      signature_of(result, verdicts) == signature_of(stack, verdicts)
    }
  }

  for at, function in stack {
    if @has(function) { continue }
    top = stack[..at + 1].list()
    prove every verdicts: Verdicts {
      if @covers(verdicts) { examined(top, verdicts) == examined(stack, verdicts) }
    }

    return top
  }

  stack.list()
}

fn PassedNames.has(edit self, function: Str) -> Bool {
  claim @is_like(old self)
  claim result == includes(@functions, @families, function)

  if @known.get(function) is some(answer) { return answer }
  answer = @functions.has(function) or @families.any(family => function.starts_with(family))
  @known[function] = answer
  answer
}
