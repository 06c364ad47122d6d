// The keyboard's shortcuts.
import widgets/shortcuts { Command, Keys }
import ./desk
import ./rules/verdicts { Verdict }

pub type Action = answer(Verdict) | next | previous | write_note | undo | redo | help

pub table key_for(verdict: Verdict) -> Keys {
  :culprit     => "1"
  :bystander   => "2"
  :with_caller => "3"
}

pub live commands: List<Command<Action>> = Verdict.all.map(verdict => {
  Command { id: Action.answer(verdict), label: verdict.label, keys: key_for(verdict) }
})
  + [
    Command { id: :next, label: "Next group by rank", keys: "j" },
    Command { id: :previous, label: "Previous group by rank", keys: "k" },
    Command { id: :write_note, label: "Write a note", keys: "n" },
    Command { id: :undo, label: "Undo", keys: "mod+z" },
    Command { id: :redo, label: "Redo", keys: "mod+shift+z" },
    Command { id: :help, label: "How it works", keys: "?" },
  ]

var listener = shortcuts.Listener()
pub var shows_help = false

pub fn set_help(is_shown: Bool) { @shows_help = is_shown }

pub fn press(event: KeyEvent) {
  match @listener.press(event, @commands) else return {
    // A key that's held down would judge the whole queue unseen.
    :answer(verdict) => if not event.repeat { answer_open_group(verdict) }
    :next => open_at((desk.position else -1) + 1)
    :previous => open_at((desk.position else desk.bugs.size) - 1)
    :write_note => Window.focus("note")
    :undo => desk.undo_step()
    :redo => desk.redo_step()
    :help => set_help(true)
  }
}

fn answer_open_group(verdict: Verdict) {
  group = desk.current else return
  desk.answer(copy (group.signature.last() else return), verdict)
}

fn open_at(position: Int) {
  if desk.bugs.get(position) is some(group) { desk.open(copy group.signature) }
}
