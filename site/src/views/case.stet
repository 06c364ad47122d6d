// The group that's open, and the question about its leading function.
import ../desk
import ../library
import ../open_group
import ../rules/breakdown { common_errors }
import ../rules/callers { clue_from, trunk_of }
import ../rules/forecast { count_others_affected }
import ../rules/groups { Group }
import ../rules/short_signatures { is_long }
import ../rules/verdicts { status_label }
import ../work
import ./evidence { Evidence, Exhibit }
import ./labels { Breakable, FamilyName, StatusMark, WholeName }
import ./verdict_bar { VerdictBar }

const most_errors = 2

pub view Case(group: Group) {
  var exhibit = Exhibit.tree

  // The next question has to be seen, wherever the page was scrolled to.
  task show_question {
    restart on group.signature

    Window.scroll_into_view("question")
  }

  <article class="case">
    <header id="question">
      <Place group={group} on.show_errors={@exhibit = :errors}/>
      <Question group={group}/>
      <dl class="figures">
        <div><dt>"Installations"</dt><dd>{group.installations.with_commas()}</dd></div>
        <div><dt>"Reports"</dt><dd>{group.reports.size.with_commas()}</dd></div>
        <div><dt>"First seen"</dt><dd>{group.first_seen.name()}</dd></div>
      </dl>
    </header>
    <Evidence group={group} exhibit={edit @exhibit}/>
    if group.signature.last() is some(function) { <VerdictBar group={group} function={function}/> }
  </article>
}

// Says how the page came to this group.
view Place(group: Group, on.show_errors) {
  <p class="place">
    <StatusMark status={group.status}/>
    if group.signature == open_group.next_in_queue {
      <span>"The largest group in doubt"</span>
    } else {
      <span>{status_label(group.status)}</span>
      <button class="link" on.click={desk.return_to_queue()}>"Back to the queue"</button>
    }
    <Errors group={group} on.more={on.show_errors()}/>
  </p>
}

view Question(group: Group) {
  <hgroup>
    if group.signature.last() is some(function) {
      <h2>
        match work.verdicts.get(function) {
          none => { "Is " <Suspect function={function}/> " the culprit?" }
          some(:culprit) => { <Suspect function={function}/> " is the culprit." }
          else => {
            <Suspect function={function}/> " has no caller left to blame."
          }
        }
      </h2>
      <Context group={group}/>
    } else {
      <h2>"Only bystanders were running."</h2>
      <p>"These reports stay together here, unless one of their functions gets another verdict."</p>
    }
  </hgroup>
}

view Context(group: Group) {
  live oldest = library.releases.last() else group.first_seen
  live clue = clue_from(trunk_of(group, work.verdicts, false), @oldest)
  live decided = group.signature.group_by(it => work.verdicts.deciding_family(it))
  live others = count_others_affected(group, work.bugs)

  <p class="muted">
    if group.signature.size > 1 and is_long(group.signature) {
      "This is the group of these {group.signature.size.with_commas()} functions: "
      <span
        class="whole-signature"
        role="group"
        aria-label="Signature"
        tabindex="0"
        key={group.signature}
      >
        <WholeName signature={group.signature}/>
      </span>
    } else if group.signature.size > 1 {
      "This is the group " <WholeName signature={group.signature}/> ". "
    }
    for decider, functions in @decided key decider {
      family = decider else continue
      <span class="decider">
        "The family " <FamilyName text={family}/> " decides "
        if functions is [only] {
          <span class="code">{only}</span>
        } else {
          "{functions.size} of its functions"
        }
        "."
      </span>
      " "
    }
    <span class="clue">{@clue}</span>
    if @others > 0 {
      " "
      <span class="reach">
        "The verdict also applies to {@others.with_noun("other group", "other groups")}."
      </span>
    }
  </p>
}

view Suspect(function: Str) {
  <span class="code suspect"><Breakable name={function}/></span>
}

// Unlike errors are a sign of unlike bugs.
view Errors(group: Group, on.more) {
  live errors = common_errors(group.reports)

  for (error, count) in @errors.first_items(most_errors) key error {
    tip = "{error} ({count.with_noun("report", "reports")})"
    <span class="badge error" tabindex="0" data-tip={tip}>{error}</span>
  }
  if @errors.size > most_errors {
    <button class="plain" on.click={on.more()}>
      <span class="badge error more">"{@errors.size - most_errors} more"</span>
    </button>
  }
}
