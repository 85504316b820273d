// The keyboard shortcuts.
import widgets/shortcuts { Command }
import ./game
import ./jukebox
import ./morning

pub type Order = play | earlier | later | undo | redo | mute

pub const all: List<Command<Order>> = [
  Command { id: Order.play, label: "Play or pause the morning", keys: "p" },
  Command { id: Order.earlier, label: "Wind the clock back", keys: "," },
  Command { id: Order.later, label: "Wind the clock on", keys: "." },
  Command { id: Order.undo, label: "Undo", keys: "mod+z" },
  Command { id: Order.redo, label: "Redo", keys: "mod+shift+z" },
  Command { id: Order.mute, label: "Mute or unmute", keys: "m" },
]

var listener = shortcuts.Listener()

pub fn press(event: KeyEvent) {
  order = @listener.press(event, all) else return
  match order {
    :play => morning.play_or_pause()
    :earlier => morning.wind_to(max(morning.minute - 1, 0))
    :later => morning.wind_to(min(morning.minute + 1, game.puzzle.deadline))
    :undo => game.undo_change()
    :redo => game.redo_change()
    :mute => jukebox.toggle_mute()
  }
}
