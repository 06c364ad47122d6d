// Explains the verdicts, and how to choose among them.
import widgets/dialog
import widgets/shortcuts
import ../keys
import ../rules/verdicts { Verdict }
import ./labels { FamilyName, VerdictIcon }

table advice_on(verdict: Verdict) -> Str {
  :culprit     => "Its group is settled as one bug. Choose this when all its callers began to crash in the same release, with the same error."
  :bystander   => "It's passed over, and each report goes to the group of its caller. Choose this for plumbing that crashes on everyone's behalf, such as abort."
  :with_caller => "It stays in the name, joined to its caller. Choose this for a helper that tells you how the caller went wrong, such as an index check."
}

pub view Help(on.close) {
  <dialog.Dialog aria-label="How it works" class="help" on.close={on.close()}>
    <h2 tabindex="-1" autofocus>"How it works"</h2>
    <p>
      "Crashes start out grouped by the function that failed, which is often a helper that many unrelated bugs share. The queue asks about the group in doubt that affects the most installations. Your verdict applies wherever that function appears."
    </p>
    <dl class="advice">
      for verdict in Verdict.all {
        <dt data-verdict={verdict}><VerdictIcon verdict={verdict}/>{verdict.label}</dt>
        <dd>{advice_on(verdict)}</dd>
      }
    </dl>
    <p>
      "In the tree, a ribbon is as thick as the reports that it carries. Click a caller to judge it out of turn. The order of your verdicts makes no difference to the groups."
    </p>
    <p class="families">
      <b>"Judge a family…"</b>
      " answers for a whole library at once. A family is every function whose name begins with a text, such as "
      <FamilyName text="sys."/>
      ", even one that's loaded later. Case and spaces count, and there are no wildcards. A function goes by its own verdict, or else by the longest judged family that it matches. Culprits in one family stay separate bugs."
    </p>
    <p class="counting">
      <b>"Count from"</b>
      ", at the top, leaves out the reports from before a release, so that a bug that's been fixed doesn't rank by its old crashes. They stay loaded, and every first release still goes by them, so an old bug can't pass for a new one."
    </p>
    <shortcuts.Sheet commands={keys.commands}/>
    <footer><button class="primary" on.click={on.close()}>"Got it"</button></footer>
  </dialog.Dialog>
}
