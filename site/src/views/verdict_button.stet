// A large button that gives a verdict.
import ../rules/verdicts { Verdict }

pub view VerdictButton(verdict: Verdict, is_given: Bool, on.choose, children: view(), ...button) {
  // The next question appears at once, and a dialog may open under the pointer. So the second half
  // of a double click mustn't answer either.
  <button
    class="plain verdict-button"
    data-verdict={verdict}
    aria-label={verdict.label}
    aria-pressed={is_given}
    on.click={if event.click_count <= 1 { on.choose() }}
    ...
  >
    children()
  </button>
}
