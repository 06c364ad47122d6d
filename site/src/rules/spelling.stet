// Finding a function's family means trying every family, which is too slow to do for each frame of
// thousands of stacks. So each function that the blame reaches is given its verdict by name, once.
// What's spelled out is only good for signatures, since it makes culprits of the unjudged.
import ./report { Report }
import ./verdicts { Signature, Verdicts, same_signature, signature_of, without_repeats }

pub spec fn name_alike(a: Verdicts, b: Verdicts) -> Bool {
  every function: Text {
    (a.get(function) else :culprit) == (b.get(function) else :culprit)
  }
}

// Returns a stack's signature, and spells out the verdicts that it meets on the way.
pub fn spell_signature(stack: [Text], edit verdicts: Verdicts) -> Signature {
  claim result == signature_of(stack, old verdicts)
  claim name_alike(verdicts, old verdicts)

  var blamed = List<Text>()
  for function in stack {
    verdict = verdicts.functions.get(function) else {
      found = verdicts.get(function) else :culprit
      verdicts.functions[function] = found
      found
    }

    if verdict != :bystander { blamed.push(function) }
    if verdict == :culprit { break }
  }

  without_repeats(blamed)
}

pub fn signatures_of(reports: [Report], verdicts: Verdicts) -> List<Signature> {
  claim result == reports.map(it => signature_of(it.stack, verdicts))

  var spelled = copy verdicts, signatures = List<Signature>()
  for report in reports { signatures.push(spell_signature(report.stack, edit spelled)) }
  signatures
}

pub fn spelled_out(verdicts: Verdicts, reports: [Report]) -> Verdicts {
  claim name_alike(result, verdicts)
  claim every stack: List<Text> { signature_of(stack, result) == signature_of(stack, verdicts) }

  var spelled = copy verdicts
  if not verdicts.families.is_empty() {
    for report in reports { _ = spell_signature(report.stack, edit spelled) }
  }

  spelled
}
