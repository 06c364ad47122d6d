// The keyboard's shortcuts.
import widgets/shortcuts { Command, Keys }
import ./desk
import ./dialogs
import ./history
import ./open_group
import ./rules/verdicts { Verdict }
import ./work

pub type Action = answer(Verdict) | judge_family | next | previous | write_note | undo | redo | help

pub table key_for(verdict: Verdict) -> Keys {
  :culprit     => "1"
  :bystander   => "2"
  :with_caller => "3"
}

pub live commands: List<Command<Action>> = Verdict.all.map(verdict => {
  Command { id: Action.answer(verdict), label: verdict.label, keys: key_for(verdict) }
})
  + [
    Command { id: :judge_family, label: "Judge a family", keys: "f" },
    Command { id: :next, label: "Next group by rank", keys: "j" },
    Command { id: :previous, label: "Previous group by rank", keys: "k" },
    Command { id: :write_note, label: "Write a note", keys: "n" },
    Command { id: :undo, label: "Undo", keys: "mod+z" },
    Command { id: :redo, label: "Redo", keys: "mod+shift+z" },
    Command { id: :help, label: "How it works", keys: "?" },
  ]

var listener = shortcuts.Listener()

pub fn press(event: KeyEvent) {
  // A dialog keeps its keys to itself, but not once the control that had the focus has gone.
  if dialogs.shown is not none { return }

  match @listener.press(event, @commands) else return {
    // A key that's held down would judge the whole queue unseen.
    :answer(verdict) => if not event.repeat { answer_open_group(verdict) }
    :judge_family => dialogs.open_leading_family()
    :next => open_at((open_group.position else -1) + 1)
    :previous => open_at((open_group.position else work.bugs.size) - 1)
    :write_note => Window.focus("note")
    :undo => desk.undo_step()
    :redo => history.redo_step()
    :help => dialogs.open(:help)
  }
}

fn answer_open_group(verdict: Verdict) {
  group = open_group.current else return
  desk.answer(:function(group.signature.last() else return), verdict)
}

fn open_at(position: Int) {
  if work.bugs.get(position) is some(group) { desk.open(copy group.signature) }
}
