// Works out what other verdicts would do to all the reports. With thousands of those it takes a
// while, so it's done a part at a time, and the page can take keys in between.
import ./groups { group }
import ./report { Report }
import ./spelling { spell_signature }
import ./verdicts { Signature, Verdicts, signature_of }

pub data Outcome { regrouped: Int, groups: Int }

pub type Trial {
  reports: List<Report>,
  before: Verdicts,
  after: Verdicts,
  tried: Int = 0,
  regrouped: Int = 0,
  signatures: Set<Signature> = Set(),
}

pub fn Trial.new(take reports: List<Report>, take before: Verdicts, take after: Verdicts) -> Trial {
  Trial { reports, before, after }
}

// Tries up to `most` more of the reports, and returns the outcome once they've all been tried.
pub fn Trial.advance(edit self, most: Size) -> Outcome? {
  end = min(@tried + most, @reports.size)
  for report in @reports[@tried..end] {
    signature = spell_signature(report.stack, edit @after)
    if signature != spell_signature(report.stack, edit @before) { @regrouped += 1 }
    @signatures.add(signature)
  }

  @tried = end
  if @tried < @reports.size { return none }
  Outcome { regrouped: @regrouped, groups: @signatures.size }
}
