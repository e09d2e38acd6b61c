// The puzzle that's open, and the player's notes on it.
import extra/undo
import ./rules/cast { Child, Toy, for_each_child }
import ./rules/grid
import ./rules/notes { Mark, Notes, Spot }
import ./rules/setter { set_puzzle }
import ./rules/shelf { PuzzleId }

pub var id = PuzzleId { level: :gentle, number: 1 }
pub var written = Notes.blank(4)
var history = undo.History<Notes>.new()

pub live puzzle = set_puzzle(@id)
pub live toys = @puzzle.toys

live noted = @written.grid(@toys)

// The rankings that fit each child's notes, and the toys that those leave for each cell.
pub live candidates = grid.candidates(@noted)

pub live possible =
  for_each_child(child => grid.narrowed_to(@noted.of(child), @candidates.of(child)))

pub live is_blank = @written == Notes.blank(@toys.size)
pub live can_undo = @history.can_undo()
pub live can_redo = @history.can_redo()

pub fn mark(spot: Spot) -> Mark {
  @written.mark(spot, @toys, @possible.of(spot.child)[spot.rank])
}

pub fn is_impossible(child: Child) -> Bool { @candidates.of(child).is_empty() }

// Placing the toy that's already there lifts it.
pub fn place(spot: Spot, toy: Toy) {
  if @written.at(spot).placed == toy { erase(spot) } else { change(it => it.place(spot, toy)) }
}

pub fn toggle(spot: Spot, toy: Toy) { change(it => it.toggle(spot, toy, @toys)) }

pub fn erase(spot: Spot) { change(it => it.erase(spot)) }

pub fn start_over() { change(it => it = Notes.blank(@toys.size)) }

pub fn undo_change() { @history.undo(edit @written) }

pub fn redo_change() { @history.redo(edit @written) }

fn change(make_change: fn(edit Notes)) {
  var changed = copy @written
  make_change(edit changed)
  if changed == @written { return }
  @history.record(@written)
  @written = changed
}
