// A button that opens a menu of the verdicts, for judging a function or a family out of turn.
import widgets/menus
import ../desk
import ../rules/verdicts { Subject, Verdict }

fn label_of(subject: Subject) -> Text {
  match subject {
    :function(name) => name
    :family(text) => "the family “{text}”"
  }
}

pub view VerdictMenu(subject: Subject, children: view(), ...button) {
  live given = desk.verdicts.given_to(subject)

  <menus.Menu popup_label="Verdict on {label_of(subject)}" ...>
    view label() { children() }
    for verdict in Verdict.all {
      <menus.RadioItem checked={@given == verdict} on.click={desk.judge(subject, verdict)}>
        {verdict.label}
      </menus.RadioItem>
    }
    <menus.RadioItem checked={@given is none} on.click={desk.judge(subject, none)}>
      "No verdict"
    </menus.RadioItem>
  </menus.Menu>
}
