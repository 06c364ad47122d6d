// The three answers to the question.
import ../desk
import ../dialogs
import ../keys { key_for }
import ../rules/forecast { forecast }
import ../rules/groups { Group }
import ../rules/verdicts { Verdict }
import ../work
import ./labels { VerdictIcon }
import ./verdict_button { VerdictButton }

table meaning_of(verdict: Verdict) -> Str {
  :culprit     => "The bug is here, whoever calls it."
  :bystander   => "Look past it, to its callers."
  :with_caller => "Blame it and its caller as a pair."
}

pub view VerdictBar(group: Group, function: Str) {
  <div class="verdicts" role="group" aria-label="Verdict on {function}">
    for verdict in Verdict.all {
      <VerdictButton
        verdict={verdict}
        is_given={work.verdicts.get(function) == verdict}
        class="verdict"
        on.choose={desk.answer(:function(function), verdict)}
      >
        <strong>
          <VerdictIcon verdict={verdict}/>{verdict.label}<kbd>{key_for(verdict)}</kbd>
        </strong>
        <span class="meaning muted">{meaning_of(verdict)}</span>
        <Outlook group={group} verdict={verdict}/>
      </VerdictButton>
    }
    <button
      class="ghost family"
      aria-label="Judge a family…"
      on.click={dialogs.open_leading_family()}
    >
      <span>"Judge a family…"</span><kbd>"F"</kbd>
    </button>
  </div>
}

view Outlook(group: Group, verdict: Verdict) {
  live outlook = forecast(group, work.bugs, work.verdicts, verdict)

  <span class="parts" aria-hidden="true">
    for at, reports in @outlook.parts key at {
      <span
        data-limb={if @outlook.parts.size > 1 { at } else { none }}
        style.flex-grow={reports}
      ></span>
    }
  </span>
  <small class="summary">{@outlook.summary}</small>
}
