// Finding a function's family means trying every family, which is too slow to do for each frame of
// thousands of stacks. So each function that the blame reaches is given its verdict by name, once.
// What's spelled out is only good for signatures, since it makes culprits of the unjudged.
import ./report { Report }
import ./verdicts { Signature, Verdicts, examined, same_signature, signature_of, without_repeats }

pub spec fn name_alike(a: Verdicts, b: Verdicts) -> Bool {
  every function: Text {
    (a.get(function) else :culprit) == (b.get(function) else :culprit)
  }
}

// Returns a stack's signature, and spells out the verdicts that it meets on the way.
pub fn spell_signature(stack: [Text], edit verdicts: Verdicts) -> Signature {
  claim every alike: Verdicts {
    if name_alike(old verdicts, alike) { result == signature_of(stack, alike) }
  }

  claim name_alike(verdicts, old verdicts)

  var blamed = List<Text>()
  for at, function in stack {
    invariant name_alike(verdicts, old verdicts)
    invariant every above in stack[..at] {
      (old verdicts).get(above) is some(:bystander | :with_caller)
    }

    invariant blamed == stack[..at].filter(it => (old verdicts).get(it) != :bystander)

    verdict = verdicts.functions.get(function) else {
      found = verdicts.get(function) else :culprit
      verdicts.functions[function] = found
      found
    }

    if verdict != :bystander { blamed.push(function) }
    if verdict == :culprit { break }
  }

  prove blamed == examined(stack, old verdicts).filter(it => (old verdicts).get(it) != :bystander)
  prove every alike: Verdicts {
    if name_alike(old verdicts, alike) {
      signature_of(stack, old verdicts) == signature_of(stack, alike)
    }
  } by {
    same_signature(stack, old verdicts, alike)
  }

  without_repeats(blamed)
}

pub fn signatures_of(reports: [Report], verdicts: Verdicts) -> List<Signature> {
  claim result == reports.map(it => signature_of(it.stack, verdicts))

  var spelled = copy verdicts, signatures = List<Signature>()
  for report in reports {
    invariant name_alike(spelled, verdicts)

    signatures.push(spell_signature(report.stack, edit spelled))
  }

  signatures
}

pub fn spelled_out(verdicts: Verdicts, reports: [Report]) -> Verdicts {
  claim name_alike(result, verdicts)
  claim every stack: List<Text> { signature_of(stack, result) == signature_of(stack, verdicts) }

  var spelled = copy verdicts
  if not verdicts.families.is_empty() {
    for report in reports { _ = spell_signature(report.stack, edit spelled) }
  }

  prove every stack: List<Text> {
    signature_of(stack, spelled) == signature_of(stack, verdicts)
  } by {
    same_signature(stack, spelled, verdicts)
  }

  spelled
}
