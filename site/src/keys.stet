// The keys that work anywhere on the page.
import widgets/shortcuts { Command, Keys }
import ./belfry
import ./bench
import ./ringing
import ./tuner

pub type Shortcut = undo | redo | close_bell | ring(hook: Int)

// There's one for each hook in the row.
pub const bell_keys: List<Keys> = [
  "1", "2", "3", "4", "5", "6", "7", "8", "q", "w", "e", "r", "t", "y", "u", "i",
]

pub const bench_commands: List<Command<Shortcut>> = [
  Command { id: Shortcut.undo, label: "Undo", keys: "mod+z" },
  Command { id: Shortcut.redo, label: "Redo", keys: "mod+shift+z" },
  Command { id: Shortcut.close_bell, label: "Stop tuning", keys: "escape" },
]

const row_commands = List.filled_by(bell_keys.size, hook => Command {
  id: Shortcut.ring(hook),
  label: "Ring bell {hook + 1}",
  keys: bell_keys[hook],
})

var listener = shortcuts.Listener()

pub fn press(event: KeyEvent) {
  shortcut = @listener.press(event, bench_commands + row_commands) else return
  match shortcut {
    :undo => bench.undo()
    :redo => bench.redo()
    :close_bell => {
      tuner.finish()
      ringing.choose_none()
    }
    :ring(hook) => if not event.repeat { belfry.ring_at(hook) }
  }
}
