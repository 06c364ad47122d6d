// A faster way to the answers of `signature_of`, for when there are many stacks. Finding a
// function's family means trying every family, which is too slow to do for each frame of thousands
// of stacks. So the cache looks each function up once.
import ./verdicts { Signature, Verdict, Verdicts, examined, signature_of, without_repeats }

pub type SignatureCache { pub readonly verdicts: Verdicts, known: Map<Text, Verdict?> = Map() }
  claim every function, verdict in @known { verdict == @verdicts.get(function) }

pub fn SignatureCache.new(verdicts: Verdicts) -> SignatureCache {
  claim identical(result.verdicts, verdicts)

  SignatureCache { verdicts }
}

pub fn SignatureCache.signature_of(edit self, stack: [Text]) -> Signature {
  claim identical(@verdicts, old @verdicts)
  claim result == signature_of(stack, @verdicts)

  var blamed = List<Text>()
  for at, function in stack {
    invariant identical(@verdicts, old @verdicts)
    invariant every above in stack[..at] { @verdicts.get(above) is some(:bystander | :with_caller) }
    invariant blamed == stack[..at].filter(it => @verdicts.get(it) != :bystander)

    verdict = @verdict_on(function)
    if verdict != :bystander { blamed.push(function) }
    if verdict is (none | some(:culprit)) { break }
  }

  prove blamed == examined(stack, @verdicts).filter(it => @verdicts.get(it) != :bystander)
  without_repeats(blamed)
}

fn SignatureCache.verdict_on(edit self, function: Str) -> Verdict? {
  claim identical(@verdicts, old @verdicts)
  claim result == @verdicts.get(function)

  if @known.get(function) is some(verdict) { return verdict }
  verdict = @verdicts.get(function)
  @known[function] = verdict
  verdict
}
