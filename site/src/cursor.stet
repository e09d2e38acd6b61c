// Which cell of the grid the player is writing in.
import ./game
import ./hints
import ./rules/cast { Child }
import ./rules/notes { Spot }
import ./rules/shelf { PuzzleId }

const top_left = Spot { child: :ada, rank: 0 }

var chosen: (PuzzleId, Spot)? = none

// A cell that was chosen in another puzzle doesn't count, and may not even be in this one.
pub live spot = if @chosen is some((id, cell)) and id == game.id { cell } else { top_left }

// An explanation covers the tray, so it makes way when a cell is chosen.
pub fn select(to: Spot) {
  @chosen = (game.id, to)
  if hints.is_explained { hints.dismiss() }
}

// It waits a moment, since a dialog that's closing puts the focus back where it was.
pub action focus(to: Spot) {
  restart if running

  select(to)
  await next_draw()
  Window.focus(element_id(to))
  bring_into_sight(element_id(to))
}

// Shows a part of the notebook. The focus alone would leave it behind the tray.
pub fn bring_into_sight(id: Str) {
  Window.scroll_into_view("notebook")
  Window.scroll_into_view(id)
}

// Stops at the grid's edges.
pub fn move(across: Int, down: Int) {
  child = Child.all[(Int(@spot.child) + across).clamp(0, Child.all.size - 1)]
  focus(Spot { child, rank: (@spot.rank + down).clamp(0, game.toys.size - 1) })
}

pub fn element_id(of: Spot) -> HtmlName { "cell-{of.child.name}-{of.rank}" }
