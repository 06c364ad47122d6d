import random
import ./helpers { Crash, Target, reports_from }

test "shuffled verdicts and reports give the same list, in the same ranks" (
  crashes: List<Crash>,
  chosen: List<(Target, Verdict)>,
  seed: u8,
) {
  var rulings =
    Map.of_pairs(chosen).map((target, verdict) => Ruling { subject: target.subject(), verdict })
  var reports = reports_from(crashes)
  expected = group(reports, give_in_turn(rulings))

  var rng = random.new(seed)
  rng.shuffle(edit rulings)
  expect group(reports, give_in_turn(rulings)) == expected

  rng.shuffle(edit reports)
  expect group(reports, give_in_turn(rulings)).map(it => (it.signature, it.installations))
    == expected.map(it => (it.signature, it.installations))
}
