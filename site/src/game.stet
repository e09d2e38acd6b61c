// The puzzle that's open, and the player's notes on it.
import router
import extra/undo
import ./progress
import ./rules/cast { Child, Toy }
import ./rules/comparison { Comparison }
import ./rules/grid
import ./rules/notes { Mark, Notes, Spot }
import ./rules/setter { set_puzzle }
import ./rules/shelf { PuzzleId }

const first_puzzle = PuzzleId { level: :gentle, number: 1 }

// This is read only once, so that opening a puzzle in another tab doesn't change this one's.
var resumed = progress.last_opened() else first_puzzle

// The address names the puzzle, so that Back works and a link can be shared.
pub live id = PuzzleId.from_slug(router.query("puzzle") else "") else @resumed
pub live written = progress.notes_on(@id)

// The history is of use only while the notes are as this tab last left them.
var history = undo.History<Notes>.new()
var last_written: (PuzzleId, Notes)? = none
live has_history = @last_written == (@id, @written)

pub live puzzle = set_puzzle(@id)
pub live toys = @puzzle.toys

live noted = @written.grid(@toys)

// The rankings that fit each child's notes, and the toys that those leave for each cell.
pub live candidates = @written.rankings(@toys)

pub live possible = grid.narrowed_grid(@noted, @candidates)

pub live is_filled = Child.all.all(child => @candidates.of(child).size == 1)
pub live is_solved = @puzzle.is_solved_by(@candidates)
pub live is_blank = @written == Notes.blank(@toys.size)
pub live has_comparisons = Child.all.any(child => not @written.comparisons.of(child).all.is_empty())
pub live can_undo = @has_history and @history.can_undo()
pub live can_redo = @has_history and @history.can_redo()

// The address is brought up to date too, so that it's fit to share even if it named no puzzle.
task remember_puzzle {
  restart on @id

  progress.remember_opened(@id)
  if router.query("puzzle") != @id.slug() { router.replace(link_to(@id)) }
}

pub fn link_to(puzzle_id: PuzzleId) -> Href { "?puzzle={puzzle_id.slug()}" }

pub fn mark(spot: Spot) -> Mark {
  @written.mark(spot, @toys, @possible.of(spot.child)[spot.rank])
}

pub fn is_impossible(child: Child) -> Bool { @candidates.of(child).is_empty() }

// Whether the child's cells fit some ranking, if their comparisons are left out.
pub fn do_cells_fit(child: Child) -> Bool { not grid.orders_that_fit(@noted.of(child)).is_empty() }

// Placing the toy that's already there lifts it.
pub fn place(spot: Spot, toy: Toy) {
  if @written.at(spot).placed == toy { erase(spot) } else { change(it => it.place(spot, toy)) }
}

// A toy that's placed at another rank isn't shown in this cell, so a mark on it would go unseen.
pub fn toggle(spot: Spot, toy: Toy) {
  if not @written.has_elsewhere(spot, toy) { change(it => it.toggle(spot, toy, @toys)) }
}

pub fn erase(spot: Spot) { change(it => it.erase(spot)) }

pub fn compare(child: Child, better: Toy, others: [Toy]) {
  change(it => it.compare(child, better, others))
}

pub fn rub_out(child: Child, gone: Comparison) { change(it => it.rub_out(child, gone)) }

pub fn start_over() { change(it => it = Notes.blank(@toys.size)) }

pub fn undo_change() {
  var notes = copy @written
  if @can_undo and @history.undo(edit notes) { save(notes) }
}

pub fn redo_change() {
  var notes = copy @written
  if @can_redo and @history.redo(edit notes) { save(notes) }
}

// Makes a change as one step for Undo.
pub fn change(make_change: fn(edit Notes)) {
  if not @has_history { @history.clear() }
  var notes = copy @written
  @history.change(edit notes, make_change)
  save(notes)
}

fn save(notes: Notes) {
  progress.save_notes(@id, notes)
  @last_written = (@id, notes)
  if @is_solved { progress.record_solved(@id) }
}
