// The keyboard's shortcuts.
import widgets/shortcuts { Command }
import ./game
import ./wheel

pub type Order = nudge | roll | eraser | undo | redo

pub const all: List<Command<Order>> = [
  Command { id: Order.nudge, label: "Nudge the wheel", keys: "n" },
  Command { id: Order.roll, label: "Roll the wheel", keys: "r" },
  Command { id: Order.eraser, label: "Turn the eraser on or off", keys: "e" },
  Command { id: Order.undo, label: "Undo", keys: "mod+z" },
  Command { id: Order.redo, label: "Redo", keys: "mod+shift+z" },
]

var listener = shortcuts.Listener()

pub fn press(event: KeyEvent) {
  order = @listener.press(event, all) else return
  match order {
    :nudge => if game.round.is_open() { wheel.nudge(0s) }
    :roll => game.hand_in()
    :eraser => if not event.repeat { game.toggle_eraser() }
    :undo => game.change_sketch(:undo)
    :redo => game.change_sketch(:redo)
  }
}
