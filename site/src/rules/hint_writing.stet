// Makes the change to the notes that a hint calls for.
part of hint

pub fn Hint.write_in(self, edit notes: Notes, puzzle: Puzzle) {
  // Whatever the hint, the other children's columns stay as they are.
  claim every other: Child {
    other == @child()
      or (notes.cells.of(other) == (old notes).cells.of(other)
        and notes.comparisons.of(other) == (old notes).comparisons.of(other))
  }

  // A wrong toy is lifted, the crossings-out under it stay if they're right, and no other cell is
  // touched.
  claim if self is :wrong_cell(spot) {
    spec was = (old notes).at(spot)
    spec right = puzzle.answer.of(spot.child)[spot.rank]
    notes.at(spot).placed is none
      and (if was.placed is none or was.crossed.has(right) {
        notes.at(spot).crossed.is_empty()
      } else {
        notes.at(spot).crossed == was.crossed
      })
      and notes.differ_only_at(old notes, spot, none)
  }

  // A wrong comparison goes alone, and no other hint touches any.
  claim if self is :wrong_comparison(child, gone) {
    notes.differ_only_in_comparisons(old notes, child) and every it: Comparison {
      notes.comparisons.of(child).all.has(it)
        == ((old notes).comparisons.of(child).all.has(it) and it != gone)
    }
  } else {
    notes.comparisons == (old notes).comparisons
  }

  // A step's cells are left with just what it keeps, unless it contradicts the notes or itself.
  claim every truth: Ranking {
    if self is :step(step) and is_in_keeping(step, old notes, truth, puzzle.toys) {
      are_written(step.findings, step.child, old notes, notes, puzzle.toys)
    }
  }

  match self {
    :wrong_cell(spot) => {
      // Wrong crossings-out go together, since letting only one toy back in would give it away.
      right = puzzle.answer.of(spot.child)[spot.rank]
      notes.erase(spot)
      if notes.at(spot).crossed.has(right) { notes.erase(spot) }
    }
    :wrong_comparison(child, gone) => notes.rub_out(child, gone)
    :step(step) => for at, finding in step.findings {
      invariant every truth: Ranking {
        if is_in_keeping(step, old notes, truth, puzzle.toys) {
          notes.cells_fit_as_written(step.child, truth)
            and are_written(step.findings[..at], step.child, old notes, notes, puzzle.toys)
        }
      }

      notes.keep_only(Spot { child: step.child, rank: finding.rank }, finding.kept, puzzle.toys)
    }
  }
}

spec fn is_in_keeping(step: Step, notes: Notes, truth: [Toy], toys: [Toy]) -> Bool {
  is_ranking_of(truth, toys)
    and notes.cells_fit_as_written(step.child, truth)
    and keeps(step.findings, truth)
    and agree(step.findings)
}

// Whether each finding's cell allows just the toys that it keeps, and all other cells are
// unchanged.
spec fn are_written(
  found: [Finding],
  child: Child,
  before: Notes,
  after: Notes,
  toys: [Toy],
) -> Bool {
  (every other: Child {
    after.cells.of(other).size == before.cells.of(other).size
      and every rank, cell in before.cells.of(other) {
        after.cells.of(other)[rank] == cell
          or (other == child and any finding in found { finding.rank == rank })
      }
  })
    and every finding in found {
      finding.rank < after.cells.of(child).size and every toy in toys {
        after.cells.of(child)[finding.rank].allows(toy) == finding.kept.has(toy)
      }
    }
}
