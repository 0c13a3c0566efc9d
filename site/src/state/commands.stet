// The keyboard's shortcuts.
import widgets/shortcuts { Command, Listener }
import ./gestures { Tool }
import ./history
import ./playback
import ./selection
import ./tapping

pub type Order = spill | tap | pause | collect | choose(Tool) | remove | let_go | undo | redo

pub const all: List<Command<Order>> = [
  Command { id: :spill, label: "Spill the ducks", keys: "s" },
  Command { id: :tap, label: "Tap a rhythm", keys: "t" },
  Command { id: :pause, label: "Pause or resume", keys: "p" },
  Command { id: :collect, label: "Collect all the ducks", keys: "c" },
  Command { id: :choose(:current), label: "Paint currents", keys: "1" },
  Command { id: :choose(:chime), label: "String chimes", keys: "2" },
  Command { id: :choose(:island), label: "Raise islands", keys: "3" },
  Command { id: :choose(:net), label: "Use the net", keys: "4" },
  Command { id: :choose(:container), label: "Place containers", keys: "5" },
  Command { id: :remove, label: "Remove what's selected", keys: "delete" },
  Command { id: :let_go, label: "Cancel or deselect", keys: "escape" },
  Command { id: :undo, label: "Undo", keys: "mod+z" },
  Command { id: :redo, label: "Redo", keys: "mod+shift+z" },
]

// On a Mac, the key that's marked "delete" is Backspace.
const backspace: Command<Order> = Command { id: :remove, label: "Remove", keys: "backspace" }

var listener = Listener()

pub fn press(key: KeyEvent) {
  // A key that's pressed in the list of seas isn't meant for the one behind it.
  if not Window.find("[role=menu]", "role").is_empty() { return }
  order = @listener.press(key, all + [backspace]) else return
  if key.repeat and order is not :undo | :redo { return }
  match order {
    :spill => playback.spill()
    :tap => tapping.tap(key.time_stamp)
    :pause => playback.toggle_pause()
    :collect => playback.collect_all()
    :choose(tool) => gestures.choose(tool)
    :remove => selection.remove_selected()
    :let_go => gestures.let_go()
    :undo => history.step_back()
    :redo => history.step_forward()
  }
}
