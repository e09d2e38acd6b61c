// Which child the player is writing comparisons for.
import ./game
import ./rules/cast { Child, Toy }
import ./rules/comparison { Comparison }
import ./rules/shelf { PuzzleId }

var request: (PuzzleId, Child)? = none

// Back may open another puzzle meanwhile, or another tab may solve this one.
pub live child = if @request is some((id, whom)) and id == game.id and not game.is_solved {
  whom
} else {
  none
}

// Without this, the dialog would come back with the puzzle.
task forget_old_request {
  run while @request is not none and @child is none

  stop()
}

pub fn start(whom: Child) { @request = (game.id, whom) }

pub fn stop() { @request = none }

pub fn write(better: Toy, others: [Toy]) {
  whom = @child else return
  stop()
  game.compare(whom, better, others)
}

pub fn element_id(whom: Child, it: Comparison) -> HtmlName {
  "comparison-{whom.name}-{it.better.name}-{it.worse.name}"
}
