// Which cell of the grid the player is writing in.
import ./game
import ./rules/cast { Child }
import ./rules/notes { Spot }

var chosen = Spot { child: :ada, rank: 0 }

// The cell that was chosen may be below the end of a smaller puzzle.
pub live spot = Spot { ..@chosen, rank: min(@chosen.rank, game.toys.size - 1) }

pub fn select(to: Spot) { @chosen = to }

// It waits a moment, since a dialog that's closing puts the focus back where it was.
pub action focus(to: Spot) {
  restart if running

  @chosen = to
  await next_draw()
  Window.focus(element_id(to))
}

// Stops at the grid's edges.
pub fn move(across: Int, down: Int) {
  child = Child.all[(Int(@spot.child) + across).clamp(0, Child.all.size - 1)]
  focus(Spot { child, rank: (@spot.rank + down).clamp(0, game.toys.size - 1) })
}

pub fn element_id(of: Spot) -> HtmlName { "cell-{of.child.name}-{of.rank}" }
