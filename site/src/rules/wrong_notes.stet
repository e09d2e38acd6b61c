// Finds the note that a hint calls wrong.
import ./cast { Child, is_asked }
import ./comparison { Comparison }
import ./grid { Grid, fits, has_only }
import ./notes { Notes, Spot }
import ./puzzle { Puzzle }

pub fn first_wrong_cell(puzzle: Puzzle, noted: Grid, about: Child?) -> Spot? {
  proved require has_only(noted, puzzle.toys)
  claim (result is none) == every child: Child {
    if is_asked(child, about) { fits(puzzle.answer.of(child), noted.of(child)) }
  }

  claim if result is some(spot) {
    is_asked(spot.child, about)
      and spot.rank < puzzle.toys.size
      and not noted.of(spot.child)[spot.rank].has(puzzle.answer.of(spot.child)[spot.rank])
  }

  for at, child in Child.all {
    invariant every done in Child.all[..at] {
      if is_asked(done, about) { fits(puzzle.answer.of(done), noted.of(done)) }
    }

    if not is_asked(child, about) { continue }
    for rank, toy in puzzle.answer.of(child) {
      if not noted.of(child)[rank].has(toy) { return Spot { child, rank } }
    }
  }

  none
}

pub fn first_wrong_comparison(puzzle: Puzzle, notes: Notes, about: Child?) -> (Child, Comparison)? {
  claim (result is none) == every child: Child {
    if is_asked(child, about) {
      notes.comparisons.of(child).are_true_of(puzzle.answer.of(child))
    }
  }

  claim if result is some((child, it)) {
    is_asked(child, about) and is_first_wrong(child, it, puzzle, notes, about)
  }

  for child in Child.all {
    if not is_asked(child, about) { continue }
    listed = notes.comparisons.of(child).listed()
    if listed.first_where(it => not it.is_true_of(puzzle.answer.of(child))) is some(wrong) {
      return (child, wrong)
    }
  }

  none
}

// Whether this is one of the player's comparisons, and wrong, and no wrong one comes before it.
pub spec fn is_first_wrong(
  child: Child,
  it: Comparison,
  puzzle: Puzzle,
  notes: Notes,
  about: Child?,
) -> Bool {
  notes.comparisons.of(child).all.has(it)
    and not it.is_true_of(puzzle.answer.of(child))
    and every whose: Child {
      every other in notes.comparisons.of(whose).all {
        other.is_true_of(puzzle.answer.of(whose))
          or not is_asked(whose, about)
          or Int(child) < Int(whose)
          or (child == whose and it.sort_key() <= other.sort_key())
      }
    }
}
