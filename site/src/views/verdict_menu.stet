// A button that opens a menu of the verdicts, for judging a function or a family out of turn.
import widgets/menus
import ../desk
import ../rules/verdicts { Subject, Verdict }
import ../work
import ./labels { FamilyName }

pub view VerdictMenu(subject: Subject, children: view(), ...button) {
  live given = work.verdicts.given_to(subject)
  live family = if subject is :function(name) { work.verdicts.family_of(name) } else { none }
  live decider = if @given is none { @family } else { none }

  <menus.Menu popup_label={menu_label(subject, @decider)} ...>
    view label() { children() }
    for verdict in Verdict.all {
      <menus.RadioItem checked={@given == verdict} on.click={desk.judge(subject, verdict)}>
        {verdict.label}
      </menus.RadioItem>
    }
    <menus.RadioItem checked={@given is none} on.click={desk.judge(subject, none)}>
      if @family is none { "No verdict" } else { "As its family" }
    </menus.RadioItem>
    if @decider is some(text) and work.verdicts.given_to(:family(text)) is some(verdict) {
      <small class="decider">"Family " <FamilyName text={text}/> ": {verdict.label}"</small>
    }
  </menus.Menu>
}

// A screen reader only reads a menu's items, so its label has to name the family too.
fn menu_label(subject: Subject, decider: Text?) -> Text {
  match (subject, decider) {
    (:function(name), none) => "Verdict on {name}"
    (:function(name), some(text)) => "Verdict on {name}, which goes by the family “{text}”"
    (:family(text), _) => "Verdict on the family “{text}”"
  }
}
