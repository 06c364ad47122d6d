// What an engineer has decided about functions and their families, and how that names a crash.

pub table Verdict | label: Str {
  culprit         | "Culprit"
  bystander       | "Bystander"
  with_caller     | "Needs its caller"
}

// What a verdict is about. A family is every function whose name begins with its text.
pub type Subject = function(Text) | family(Text)

// Nothing records when a verdict was given, so the order of the verdicts can't affect the groups.
pub data Verdicts { functions: Map<Text, Verdict> = Map(), families: Map<Text, Verdict> = Map() }

pub fn Verdicts.count(self) -> Int { @functions.size + @families.size }

// Returns the verdict that this very function or family was given.
pub fn Verdicts.given_to(self, subject: Subject) -> Verdict? {
  match subject {
    :function(name) => @functions.get(name)
    :family(text) => @families.get(text)
  }
}

// Returns the verdict that a function goes by, which is none if it's unjudged.
pub fn Verdicts.get(self, function: Str) -> Verdict? {
  if @functions.get(function) is some(own) { return own }
  @families.get(try @family_of(function))
}

// Returns the family that a function goes by, which is none if it has a verdict of its own.
pub fn Verdicts.deciding_family(self, function: Str) -> Text? {
  claim every family: Text {
    (result == family)
      == (not @functions.has(function) and is_longest_match(family, function, @families))
  }

  if @functions.has(function) { none } else { @family_of(function) }
}

// Returns the judged family with the longest text that a function matches.
pub fn Verdicts.family_of(self, function: Str) -> Text? {
  claim never panics
  claim terminates
  claim if result is some(family) { is_longest_match(family, function, @families) }
  claim every family: Text {
    if @families.has(family) and function.starts_with(family) { result is not none }
  }

  var longest: Text? = none
  for text, _ in @families {
    invariant if longest is some(it) { @families.has(it) and function.starts_with(it) }
    invariant every other: Text {
      if @families.has(other) and not _rest.has(other) and function.starts_with(other) {
        longest is some(it) and other.size <= it.size
      }
    }

    if function.starts_with(text) and text.size > (longest?.size else -1) { longest = text }
  }

  longest
}

pub spec fn is_longest_match(family: Str, function: Str, families: Map<Text, Verdict>) -> Bool {
  families.has(family) and function.starts_with(family) and every other: Text {
    if families.has(other) and function.starts_with(other) and other != family {
      other.size < family.size
    }
  }
}

// The functions that a crash is blamed on, innermost first. Reports are grouped by it.
pub type Signature = List<Text>

// A group is doubtful until its last function is judged. It's unblamed if its stacks hold nothing
// but bystanders.
pub type Status = doubtful | settled | unblamed

pub table status_label(status: Status) -> Str {
  :doubtful => "In doubt"
  :settled  => "Settled"
  :unblamed => "Nobody to blame"
}

// Returns the verdicts with this one in place of any that the subject had. None withdraws it.
pub fn with_verdict(take verdicts: Verdicts, subject: Subject, verdict: Verdict?) -> Verdicts {
  claim result.given_to(subject) == verdict
  claim every other: Subject {
    other == subject or result.given_to(other) == (old verdicts).given_to(other)
  }

  match (subject, verdict) {
    (:function(name), some(given)) => verdicts.functions[name] = given
    (:function(name), none) => verdicts.functions.swap_remove(name)
    (:family(text), some(given)) => verdicts.families[text] = given
    (:family(text), none) => verdicts.families.swap_remove(text)
  }

  verdicts
}

// A function goes by its own verdict, or else by its longest family's, and otherwise is unjudged.
pub proof fn goes_by_the_nearest(verdicts: Verdicts, function: Str) {
  spec own = verdicts.given_to(:function(function))
  claim if own is not none { verdicts.get(function) == own }
  claim every family: Text {
    if own is none and is_longest_match(family, function, verdicts.families) {
      verdicts.get(function) == verdicts.given_to(:family(family))
    }
  }

  claim (verdicts.get(function) is none)
    == (own is none and every family: Text {
      not (verdicts.families.has(family) and function.starts_with(family))
    })
}

// Giving, changing or withdrawing a family's verdict never overrules a function's own or a longer
// family's, and never touches a function that's outside the family.
pub proof fn family_overrules_nothing(
  verdicts: Verdicts,
  family: Str,
  verdict: Verdict?,
  function: Str,
) {
  spec has_longer = any other: Text {
    verdicts.families.has(other) and function.starts_with(other) and other.size > family.size
  }

  claim if verdicts.functions.has(function) or has_longer or not function.starts_with(family) {
    with_verdict(verdicts, :family(family), verdict).get(function) == verdicts.get(function)
  }
}

// The blame stops at a culprit, and waits at a function that hasn't been judged.
fn stops_blame(verdict: Verdict?) -> Bool { verdict is none or verdict == :culprit }

// Returns the top of the stack, down to the first function that stops the blame.
pub fn examined(stack: [Text], verdicts: Verdicts) -> [Text] {
  last = stack.find_where(function => stops_blame(verdicts.get(function))) else return stack
  stack[..last + 1]
}

// A signature names each function once, so the depth of a recursion doesn't split a bug.
// This defines the signature. For thousands of stacks, a SignatureCache gives it more quickly.
pub fn signature_of(stack: [Text], verdicts: Verdicts) -> Signature {
  // A function is blamed if it's no bystander, and all those above it pass the blame on.
  claim every function: Text {
    result.has(function) == any at in 0..stack.size {
      stack[at] == function
        and verdicts.get(function) != :bystander
        and every above in stack[..at] { verdicts.get(above) is some(:bystander | :with_caller) }
    }
  }

  claim result.all_distinct(it => it)
  claim is_in_order_of(result, stack)

  // Blame only falls on nobody when there's nobody but bystanders.
  claim result.is_empty() == every function in stack { verdicts.get(function) == :bystander }

  top = examined(stack, verdicts)
  blamed = top.filter(it => verdicts.get(it) != :bystander)
  prove is_in_order_of(without_repeats(blamed), top)
  without_repeats(blamed)
}

// Rules out most stacks much more quickly than working out their signatures would.
pub fn could_be_named(stack: [Text], signature: [Text]) -> Bool {
  claim every verdicts: Verdicts { result or signature_of(stack, verdicts) != signature }

  signature.all(function => stack.has(function))
}

// Leaves out the culprits that take up room and make no difference to any signature. One that's in
// a judged family has to stay, or it would go by that family.
pub fn without_idle_culprits(verdicts: Verdicts) -> Verdicts {
  claim every stack: List<Text> { signature_of(stack, result) == signature_of(stack, verdicts) }

  var kept = copy verdicts
  kept.functions.retain(
    (name, verdict) => verdict != :culprit or verdicts.family_of(name) is not none
  )
  prove every stack: List<Text> { signature_of(stack, kept) == signature_of(stack, verdicts) } by {
    same_signature(stack, kept, verdicts)
  }

  kept
}

// A function that hasn't been judged is named just as a culprit is.
pub proof fn same_signature(stack: [Text], a: Verdicts, b: Verdicts) {
  require every function: Text {
    (a.get(function) else :culprit) == (b.get(function) else :culprit)
  }

  claim signature_of(stack, a) == signature_of(stack, b)

  prove examined(stack, a) == examined(stack, b)

  filter_same(examined(stack, a), it => a.get(it) != :bystander, it => b.get(it) != :bystander)
}

// The names come in the order in which the stack first has them.
spec fn is_in_order_of(names: [Text], stack: [Text]) -> Bool {
  every later in 0..names.size {
    every earlier in 0..later {
      every at in 0..stack.size {
        if stack[at] == names[later] {
          any above in 0..at { stack[above] == names[earlier] }
        }
      }
    }
  }
}

pub fn without_repeats(functions: [Text]) -> List<Text> {
  claim every function: Text { result.has(function) == functions.has(function) }
  claim result.all_distinct(it => it)
  claim is_in_order_of(result, functions)

  var kept = List<Text>()
  for function in functions {
    if not kept.has(function) { kept.push(function) }
  }

  kept
}

pub fn status_of(signature: [Text], verdicts: Verdicts) -> Status {
  claim (result == :unblamed) == signature.is_empty()
  claim (result == :doubtful) == (signature.last() is some(last) and verdicts.get(last) is none)

  last = signature.last() else return :unblamed
  if verdicts.get(last) is none { :doubtful } else { :settled }
}

// Says what a group's status means for one of its stacks, without going by `status_of`.
pub spec fn status_fits(
  status: Status,
  signature: [Text],
  stack: [Text],
  verdicts: Verdicts,
) -> Bool {
  is_waiting = any at in 0..stack.size { blame_waits_at(stack, at, verdicts) }
  blames_nobody = every function in stack { verdicts.get(function) == :bystander }

  // The page asks about a signature's last function, so that has to be where the blame waits.
  asks_where_it_waits = every at in 0..stack.size {
    if blame_waits_at(stack, at, verdicts) { signature.last() == stack[at] }
  }

  (status == :doubtful) == is_waiting
    and (status == :unblamed) == blames_nobody
    and asks_where_it_waits
}

// This function hasn't been judged, and all those above it pass the blame on.
pub spec fn blame_waits_at(stack: [Text], at: Int, verdicts: Verdicts) -> Bool {
  0 <= at < stack.size
    and verdicts.get(stack[at]) is none
    and every above in stack[..at] { verdicts.get(above) is some(:bystander | :with_caller) }
}

pub proof fn status_fits_its_stack(stack: [Text], verdicts: Verdicts) {
  spec signature = signature_of(stack, verdicts)
  claim status_fits(status_of(signature, verdicts), signature, stack, verdicts)
}

// Writes a signature as "Array.subscript ← Feed.cell", where the arrow means "called by".
pub fn title_of(signature: [Text]) -> Text {
  if signature.is_empty() { "Only bystanders" } else { signature.join(" ← ") }
}
