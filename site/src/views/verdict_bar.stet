// The three answers to the question.
import ../desk
import ../rules/verdicts { Verdict }
import ./labels { VerdictIcon }

table meaning_of(verdict: Verdict) -> Str {
  :culprit     => "The bug is in here, whoever called it."
  :bystander   => "Look past it, and blame its callers."
  :with_caller => "It only means something with its caller."
}

pub fn answer(function: Str, verdict: Verdict) {
  desk.judge(function, verdict)
  desk.return_to_queue()
}

pub view VerdictBar(function: Str) {
  <div class="verdicts" role="group" aria-label="Verdict on {function}">
    for verdict in Verdict.all {
      // The next question appears at once, so the second half of a double click mustn't answer it.
      <button
        class="plain verdict"
        data-verdict={verdict}
        aria-label={verdict.label}
        aria-pressed={desk.verdicts.get(function) == verdict}
        on.click={if event.click_count <= 1 { answer(function, verdict) }}
      >
        <strong><VerdictIcon verdict={verdict}/>{verdict.label}</strong>
        <span class="muted">{meaning_of(verdict)}</span>
      </button>
    }
  </div>
}
