// A button that opens a menu of the verdicts, for judging a function out of turn.
import widgets/menus
import ../desk
import ../rules/verdicts { Verdict }

pub view VerdictMenu(function: Str, children: view(), ...button) {
  live given = desk.verdicts.get(function)

  <menus.Menu popup_label="Verdict on {function}" ...>
    view label() { children() }
    for verdict in Verdict.all {
      <menus.RadioItem
        checked={@given == verdict}
        on.click={desk.judge(:function(function), verdict)}
      >
        {verdict.label}
      </menus.RadioItem>
    }
    <menus.RadioItem checked={@given is none} on.click={desk.judge(:function(function), none)}>
      "No verdict"
    </menus.RadioItem>
  </menus.Menu>
}
