// Which child the player is writing comparisons for.
import ./cursor
import ./game
import ./rules/cast { Child, Toy }
import ./rules/comparison { Comparison }
import ./rules/shelf { PuzzleId }

var request: (PuzzleId, Child)? = none

// Back may open another puzzle meanwhile, or another tab may solve this one.
pub live child = if @request is some((id, whom)) and id == game.id and not game.is_solved {
  whom
} else {
  none
}

// Without this, the dialog would come back with the puzzle.
task forget_old_request {
  run while @request is not none and @child is none

  stop()
}

pub fn start(whom: Child) { @request = (game.id, whom) }

pub fn stop() { @request = none }

// It waits a moment to show them, since the dialog puts the focus back where it was as it closes.
pub action write(better: Toy, others: [Toy]) {
  restart if running

  whom = @child else return
  stop()
  game.compare(whom, better, others)
  await next_draw()
  for worse in others {
    cursor.bring_into_sight(element_id(whom, Comparison { better, worse }))
  }
}

pub fn element_id(whom: Child, it: Comparison) -> HtmlName {
  "comparison-{whom.name}-{it.better.name}-{it.worse.name}"
}
