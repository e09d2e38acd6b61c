// The hint that the player has asked for. It goes as soon as the notes or the puzzle change.
import ./comparing
import ./cursor
import ./game
import ./progress
import ./rules/cast { Child }
import ./rules/clue { Clue }
import ./rules/comparison { Comparison }
import ./rules/hint { Hint, next_hint }
import ./rules/notes { Notes, Spot }
import ./rules/shelf { PuzzleId }

// A hint first only says where to look, and explains itself if it's asked again. One that
// wasn't asked `about` anyone counts as asked about the child that it tells of.
data Request { id: PuzzleId, notes: Notes, hint: Hint, about: Child, is_explained: Bool = false }

var request: Request? = none

// Asking about a hint that's already explained changes nothing else, so this counts up to restart
// the scrolling. Its value means nothing.
var scroll_again = 0

live current = if @request is some(asked) and asked.id == game.id and asked.notes == game.written {
  asked
} else {
  none
}

pub live shown = @current?.hint
pub live is_explained = @current is some(asked) and asked.is_explained

// The child who was asked about, if no clue adds to their column, and the hint tells of another.
pub live stuck_on = if @current is some(asked) and asked.hint.child() != asked.about {
  asked.about
} else {
  none
}

// Without this, the hint would come back if the change that ended it were undone.
task forget_old_hint {
  run while @request is not none and @current is none

  dismiss()
}

// This runs each time that the player asks. The hint is scrolled to last, so that it's the one to
// be seen if there isn't room for its clue too.
task bring_into_sight {
  run while @current is not none
  restart on @current, @scroll_again

  // Scrolling down a long list of comparisons can leave the grid far out of sight.
  if game.has_comparisons and @spots.first() is some(spot) {
    cursor.bring_into_sight(cursor.element_id(spot))
  }

  if @is_explained and @shown is some(:wrong_comparison(child, it)) {
    cursor.bring_into_sight(comparing.element_id(child, it))
  }

  day = game.puzzle.divisions.find_where(division => points_at(:division(division)))
  if day is some(index) { Window.scroll_into_view(division_id(index)) }
  said = game.puzzle.remarks.find_where(remark => points_at(:remark(remark)))
  if said is some(index) { Window.scroll_into_view(remark_id(index)) }
  Window.scroll_into_view("hint")
}

pub fn ask() {
  if @shown is not none { return explain() }
  hint = next_hint(game.puzzle, game.written) else return
  show(hint, hint.child())
}

pub fn ask_about(child: Child) {
  if @current?.about == child { return explain() }
  own = next_hint(game.puzzle, game.written, about: child)
  show(own else (next_hint(game.puzzle, game.written) else return), child)
}

fn show(hint: Hint, about: Child) {
  @request = Request { id: game.id, notes: game.written, hint, about }
  progress.record_hint(game.id)
}

pub fn explain() {
  asked = @current else return

  // The cell is chosen first, since that would dismiss an explanation. Another child's isn't
  // chosen at all, or Shift+H would go on to ask about them.
  if @stuck_on is none and asked.hint.spots().first() is some(spot) { cursor.select(spot) }
  @request = Request { ..asked, is_explained: true }
  @scroll_again += 1
}

pub fn dismiss() { @request = none }

// Makes the change that the hint calls for, as one step for Undo.
pub fn follow() {
  hint = @shown else return
  game.change(notes => hint.write_in(edit notes, game.puzzle))
}

pub fn points_at(clue: Clue) -> Bool { @shown is some(:step(step)) and step.clue == clue }

// Whether this is the comparison that the explanation calls wrong.
pub fn highlights(child: Child, it: Comparison) -> Bool {
  @is_explained and @shown == some(:wrong_comparison(child, it))
}

// The cells that the explanation is about.
pub live spots: List<Spot> = if @shown is some(hint) and @is_explained { hint.spots() } else { [] }

// The ids of the clues on the page, by which a hint scrolls to them.
pub fn division_id(index: Int) -> HtmlName { "division-{index}" }

pub fn remark_id(index: Int) -> HtmlName { "remark-{index}" }
