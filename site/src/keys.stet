// The keyboard. One list of commands serves both the keys and the guide that explains them.
import widgets/shortcuts { Command }
import ./comparing
import ./cursor
import ./game
import ./hints
import ./rules/cast { Toy }

pub type Order = place(Toy) | toggle(Toy) | erase | compare | undo | redo | hint | hint_about_child

var listener = shortcuts.Listener()

pub live commands = game.toys.flat_map(toy_commands) + tool_commands()

// The other toys' keys work in the same way as the first one's.
pub live examples = toy_commands(game.toys[0]) + tool_commands()

fn toy_commands(toy: Toy) -> List<Command<Order>> {
  [
    Command { id: :place(toy), label: "Place the {toy.name}", keys: toy.initial },
    Command { id: :toggle(toy), label: "Not, or Or, the {toy.name}", keys: "shift+{toy.initial}" },
  ]
}

fn tool_commands() -> List<Command<Order>> {
  [
    Command { id: :erase, label: "Erase", keys: "backspace" },
    Command { id: :compare, label: "Compare toys for this child", keys: "m" },
    Command { id: :hint, label: "Hint", keys: "h" },
    Command { id: :hint_about_child, label: "Hint about this child", keys: "shift+h" },
    Command { id: :undo, label: "Undo", keys: "mod+z" },
    Command { id: :redo, label: "Redo", keys: "mod+shift+z" },
  ]
}

pub fn press(key: KeyEvent) {
  order = @listener.press(key, @commands) else return
  match order {
    :undo => game.undo_change()
    :redo => game.redo_change()

    // A key that's held down would flip a toy in and out, or give a hint away. A solved grid takes
    // no more notes.
    _ if key.repeat or game.is_solved => return
    :hint => hints.ask()
    :hint_about_child => hints.ask_about(cursor.spot.child)
    :place(toy) => game.place(cursor.spot, toy)
    :toggle(toy) => game.toggle(cursor.spot, toy)
    :erase => game.erase(cursor.spot)
    :compare => comparing.start(cursor.spot.child)
  }
}

// The arrows only work in the notebook, so that they can still scroll the page from elsewhere.
pub fn press_arrow(key: KeyEvent) {
  if key.alt or key.ctrl or key.meta { return }
  match key.key {
    "ArrowLeft" => cursor.move(-1, 0)
    "ArrowRight" => cursor.move(1, 0)
    "ArrowUp" => cursor.move(0, -1)
    "ArrowDown" => cursor.move(0, 1)
    else => return
  }

  key.prevent_default()
}
