// The sentence under the bar, which tells of the latest change.
import ./rules/short_signatures { short_title }
import ./rules/verdicts { Signature, Subject, Verdict, Verdicts }

pub type Change =
  | judged(subject: Subject, after: Verdicts, regrouped: Int)
  | note_added(Signature)
  | note_deleted
  | typing_undone
  | undone
  | redone
  | cleared

pub var latest = ""

pub fn tell(change: Change) { @latest = wording_of(change) }

pub fn forget() { @latest = "" }

fn wording_of(change: Change) -> Text {
  match change {
    :judged(subject, after, 0) => standing_of(subject, after)
    :judged(subject, after, regrouped) =>
      "{standing_of(subject, after)} {regrouped.with_noun("report", "reports")} regrouped."
    :note_added(signature) => "The note was added to {short_title(signature)}."
    :note_deleted => "The note was deleted from every group. Undo brings it back."
    :typing_undone => "Your typing was undone. Redo brings it back as a note."
    :undone => "The last change was undone."
    :redone => "The change was made again."
    :cleared => "Every verdict and note was cleared. Undo brings them back."
  }
}

fn standing_of(subject: Subject, verdicts: Verdicts) -> Text {
  match (subject, verdicts.given_to(subject)) {
    (:function(name), some(given)) => "{name} {ruling_on(given)}."
    (:function(name), none) if verdicts.get(name) is none => "{name} is in doubt again."
    (:function(name), none) => "{name} now goes by its family."
    (:family(text), some(given)) => "The family “{text}” {ruling_on(given)}."
    (:family(text), none) => "The family “{text}” no longer has a verdict."
  }
}

table ruling_on(verdict: Verdict) -> Str {
  :culprit     => "is a culprit"
  :bystander   => "is a bystander"
  :with_caller => "needs its caller"
}
