// Gives one verdict to every function whose name begins with a text.
import fields
import extra/data_table
import ../desk
import ../library
import ../rules/families { Member, members_of }
import ../rules/trial { Outcome, Trial }
import ../rules/verdicts { Verdict, with_verdict }
import ../work
import ./labels { FamilyName, VerdictIcon }
import ./list_dialog { ListDialog }
import ./verdict_button { VerdictButton }

// With the deepest stacks, this many reports take about as long as a frame.
const reports_at_a_time = 1000

pub view FamilyDialog(offered: Str, on.close) {
  var text = Text(offered)
  live members = if @text.is_blank() {
    []
  } else {
    members_of(@text, library.functions, work.verdicts)
  }

  <ListDialog
    heading="Judge a family"
    close_label="Cancel"
    class="family-dialog"
    on.close={on.close()}
  >
    <label>
      "Names that begin with"
      <input
        class="code"
        autofocus
        autocomplete="off"
        autocapitalize="off"
        autocorrect="off"
        spellcheck="false"
        value={edit @text}
      />
    </label>
    <div class="choices" role="group" aria-label="Verdict on the family">
      for verdict in Verdict.all {
        <Choice family={@text} verdict={verdict} on.chosen={on.close()}/>
      }
    </div>
    <p class="matches" role="status">
      if @text.is_blank() {
        "Type how the names begin. Case and spaces count."
      } else {
        {summary_of(@members)}
      }
    </p>
    // The key goes back to the first page whenever the text changes.
    if not @members.is_empty() { <MemberList members={@members} key={@text}/> }
  </ListDialog>
}

fn summary_of(members: [Member]) -> Text {
  if members.is_empty() {
    return "0 functions match. A verdict will apply to any that are loaded later."
  }

  matches = members.size.with_noun("function matches", "functions match")
  exceptions = members.count(it => it.exception is not none)
  if exceptions == 0 { return "{matches}." }
  "{matches}, with {exceptions.with_noun("exception", "exceptions")} that this verdict won't decide."
}

view Choice(family: Str, verdict: Verdict, on.chosen) {
  var outcome: Outcome? = none

  task try_verdict {
    restart on family, work.verdicts, library.counted

    @outcome = none
    if family.is_blank() { return }
    after = with_verdict(work.verdicts, :family(family), verdict)
    var trial = Trial(library.counted, work.verdicts, after)
    loop {
      @outcome = trial.advance(reports_at_a_time)
      if @outcome is not none { return }
      await sleep(1ms)
    }
  }

  <VerdictButton
    verdict={verdict}
    is_given={work.verdicts.given_to(:family(family)) == verdict}
    class="choice"
    disabled={family.is_blank()}
    aria-describedby="outcome-{verdict.name}"
    on.choose={
      desk.answer(:family(family), verdict)
      on.chosen()
    }
  >
    <strong><VerdictIcon verdict={verdict}/>{verdict.label}</strong>
    <small class="outcome" id="outcome-{verdict.name}">
      if @outcome is some(it) {
        <span>"{it.regrouped.with_noun("report", "reports")} would regroup, "</span>
        <span>"leaving {it.groups.with_noun("group", "groups")}"</span>
      } else if not family.is_blank() {
        <span class="counting muted">"Counting…"</span>
      }
    </small>
  </VerdictButton>
}

// The table only needs the names. Each row's exception is drawn from its member.
data Row { function: Text, at: Int }
Row is fields.Fields

view MemberList(members: [Member]) {
  live columns = [
    data_table.column("function", "Function", sortable: false, cell_class: "wrap"),
    data_table.column("exception", "Exception", cell_class: "wrap", has_data: false),
  ]
  live rows = List.filled_by(members.size, at => Row { function: members[at].function, at })
  live table = data_table.table(@rows, row => row.function, @columns)

  <data_table.Table table={@table} label="Functions that match" cards={false} class="members">
    view cell(row, field) {
      if field == "function" {
        <span class="code">{row.function}</span>
      } else {
        match members.get(row.at)?.exception {
          some(:function(_)) => "Has its own verdict"
          some(:family(text)) => { "Goes by the family " <FamilyName text={text}/> }
          none => {}
        }
      }
    }
  </data_table.Table>
  if @table.page_count > 1 {
    <data_table.Footer table={@table} label="Pages of functions" class="pages"/>
  }
}
