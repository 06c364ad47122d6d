// A list has no room for a signature of dozens of functions.
import ./verdicts { Signature, title_of }

// A signature of up to this many bytes is always shown whole.
const longest_whole = 120

pub fn is_long(signature: [Text]) -> Bool { title_of(signature).size > longest_whole }

// Puts none in place of each function that's left out. Besides its ends, a long signature keeps
// each function at which it parts from one of those that it's listed `among`.
fn abridge(signature: [Text], among: [Signature]) -> List<Text?> {
  claim result.size == signature.size
  claim every at, function in signature { result[at] is none or result[at] == function }
  claim signature.is_empty() or (result[0] is not none and result[result.size - 1] is not none)

  if not is_long(signature) { return signature.map(function => some(function)) }
  var kept = Set.of(among.map(other => count_shared(signature, other)))
  kept.add(0)
  kept.add(signature.size - 1)

  // Leaving out a single function would save nothing.
  List.filled_by(signature.size, at => {
    if kept.has(at) or (kept.has(at - 1) and kept.has(at + 1)) { signature[at] } else { none }
  })
}

// Two signatures in a list always show different functions at some place, or differ in length.
pub proof fn no_two_are_abridged_alike(one: Signature, another: Signature, among: [Signature]) {
  require among.has(one), among.has(another), one != another

  spec (first, second) = (abridge(one, among), abridge(another, among))
  claim first.size != second.size or any at in 0..first.size {
    first[at] is not none and second[at] is not none and first[at] != second[at]
  }

  // Both keep the function at which they part.
  spec fork = count_shared(one, another)
  prove count_shared(another, one) == fork
  prove if one.size == another.size {
    fork < one.size and first[fork] is not none and second[fork] is not none
  }
}

// Returns how many functions the two begin with alike.
fn count_shared(one: [Text], another: [Text]) -> Int {
  claim 0 <= result <= min(one.size, another.size)
  claim every at in 0..result { one[at] == another[at] }
  claim result == min(one.size, another.size) or one[result] != another[result]

  var count = 0
  while count < min(one.size, another.size) and one[count] == another[count] { count += 1 }
  count
}

// A part of a signature as it's shown. Each run of functions that are left out is one part.
pub type Part = function(Text) | left_out(count: Int)

pub fn Part.label(self) -> Text {
  match self {
    :function(name) => name
    :left_out(count) => "({count.with_commas()} more)"
  }
}

pub fn short_signature(signature: [Text], among: [Signature] = []) -> List<Part> {
  var parts = List<Part>(), skipped = 0
  for place in abridge(signature, among) {
    if place is some(function) {
      if skipped > 0 { parts.push(:left_out(skipped)) }
      parts.push(:function(function))
      skipped = 0
    } else {
      skipped += 1
    }
  }

  parts
}

pub fn short_title(signature: [Text]) -> Text {
  title_of(short_signature(signature).map(part => part.label()))
}
