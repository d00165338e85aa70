// The keyboard, which is the quickest way through fifty creatures.
import widgets/shortcuts { Command }
import ./navigation
import ./rules/genome { Part }
import ./rules/studio { Verdict }
import ./session

pub type Deed = judge(Verdict) | toggle_lock(Part) | undo | redo

live commands = commands_for(navigation.screen == :breed)
var listener = shortcuts.Listener()

pub fn commands_for(is_breeding: Bool) -> List<Command<Deed>> {
  var all = List<Command<Deed>>()
  if is_breeding {
    all.push(Command { id: Deed.judge(:keep), label: "Keep", keys: "right" })
    all.push(Command { id: Deed.judge(:discard), label: "Discard", keys: "left" })
    for i, part in Part.all {
      label = "Lock the {part.label.lower_ascii()}"
      all.push(Command { id: Deed.toggle_lock(part), label, keys: "{i + 1}" })
    }
  }

  all.push(Command { id: Deed.undo, label: "Undo", keys: "mod+z" })
  all.push(Command { id: Deed.redo, label: "Redo", keys: "mod+shift+z" })
  all
}

pub fn press(event: KeyEvent) {
  deed = @listener.press(event, @commands) else return
  match deed {
    :undo => session.undo()
    :redo => session.redo()

    // A key that's held down would judge creatures that nobody has seen.
    _ if event.repeat => {}
    :judge(verdict) => session.change(:judge(verdict))
    :toggle_lock(part) => toggle_lock(part)
  }
}

fn toggle_lock(part: Part) {
  gene = session.offer?.genome.gene(part) else session.plan.locks.get(part) else return
  session.toggle_lock(part, gene)
}
