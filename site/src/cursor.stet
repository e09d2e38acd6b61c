// Which cell of the grid the player is writing in.
import ./game
import ./rules/cast { Child }
import ./rules/notes { Spot }

var chosen = Spot { child: :ada, rank: 0 }

// The cell that was chosen may be below the end of a smaller puzzle.
pub live spot = Spot { ..@chosen, rank: min(@chosen.rank, game.toys.size - 1) }

pub fn select(to: Spot) { @chosen = to }

// Moves the focus too, and stops at the grid's edges.
pub fn move(across: Int, down: Int) {
  @chosen = Spot {
    child: Child.all[(Int(@spot.child) + across).clamp(0, Child.all.size - 1)],
    rank: (@spot.rank + down).clamp(0, game.toys.size - 1),
  }

  Window.focus(element_id(@chosen))
}

pub fn element_id(of: Spot) -> HtmlName { "cell-{of.child.name}-{of.rank}" }
