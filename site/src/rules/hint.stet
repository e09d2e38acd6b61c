// What a hint is, and how one is chosen: a wrong note if there is one, and otherwise the next thing
// that the player could work out from one clue.
import ./best_clue { Step, adds_nothing, next_step }
import ./cast { Child, Toy, is_asked }
import ./comparison { Comparison }
import ./deduction { with_ranking }
import ./finding { Finding, agree, each_rules_out, keeps, tells_more }
import ./grid { all_fit, are_among, fits, is_within, narrowed_grid }
import ./notes { Notes, Spot, the_grid_says_what_the_cells_say, what_the_right_notes_leave }
import ./picking { Ranking, Rankings, is_ranking_of }
import ./puzzle { Puzzle }
import ./verdict { judge_division, judge_remark }
import ./wrong_notes { first_wrong_cell, first_wrong_comparison, is_first_wrong }

part hint_proofs, hint_writing

pub type Hint = wrong_cell(Spot) | wrong_comparison(Child, Comparison) | step(Step)

// Whose column a hint is about.
pub fn Hint.child(self) -> Child {
  match self {
    :wrong_cell(spot) => spot.child
    :wrong_comparison(child, _) => child
    :step(step) => step.child
  }
}

// The cells that a hint is about.
pub fn Hint.spots(self) -> List<Spot> {
  claim every spot: Spot {
    result.has(spot) == match self {
      :wrong_cell(wrong) => spot == wrong
      :wrong_comparison(..) => false
      :step(step) => spot.child == step.child
        and any finding in step.findings { finding.rank == spot.rank }
    }
  }

  match self {
    :wrong_cell(spot) => [spot]
    :wrong_comparison(..) => []
    :step(step) => step.findings.map(finding => Spot { child: step.child, rank: finding.rank })
  }
}

// It's none once the notes leave only the answer, or if no clue adds to the column of the child
// that it has to be `about`.
pub fn next_hint(puzzle: Puzzle, notes: Notes, about: Child? = none) -> Hint? {
  require notes.has_ranks(puzzle.toys.size)

  spec cells = notes.grid(puzzle.toys)

  claim if result is some(hint) and about is some(child) { hint.child() == child }

  // A note is called wrong only if it is one.
  claim if result is some(:wrong_cell(spot)) {
    spot.rank < puzzle.toys.size
      and not cells.of(spot.child)[spot.rank].has(puzzle.answer.of(spot.child)[spot.rank])
  }

  claim if result is some(:wrong_comparison(child, it)) {
    is_first_wrong(child, it, puzzle, notes, about)
  }

  // Wrong cells come first, and there's no step while a note of either kind is wrong on a child who
  // was asked about.
  claim (result is some(:wrong_cell(_))) == any child: Child {
    is_asked(child, about) and not fits(puzzle.answer.of(child), cells.of(child))
  }

  claim (result is some(:wrong_cell(_) | :wrong_comparison(..))) == any child: Child {
    is_asked(child, about) and not notes.fit_one(child, puzzle.answer.of(child), puzzle.toys)
  }

  // A step points at one of the puzzle's clues, and follows from that and the right notes alone.
  claim if result is some(:step(step)) { step.right_notes == notes.only_right(puzzle.answer) }
  claim if result is some(:step(step)) {
    puzzle.clues().has(step.clue) and step.clue.tells_of(step.child) and every guess: Rankings {
      if (notes.fit_all(guess, puzzle.toys) or step.right_notes.fit_all(guess, puzzle.toys))
          and step.clue.is_true_of(guess) {
        keeps(step.findings, guess.of(step.child))
      }
    }
  }

  // There's a hint to give, from any notes at all, until they leave only the answer.
  claim if result is none and about is none {
    every guess: Rankings {
      notes.fit_all(guess, puzzle.toys) == (guess == puzzle.answer)
    }
  }

  // There's none about a child only if each clue leaves every toy that their column could hold.
  claim if result is none and about is some(child) {
    spec right = notes.only_right(puzzle.answer)
    spec known = narrowed_grid(right.grid(puzzle.toys), right.rankings(puzzle.toys))
    every clue in puzzle.clues() { adds_nothing(clue, child, known) }
  }

  // It always has something new to say, and each conclusion rules out a ranking that still fits.
  claim if result is some(:step(step)) { tells_more(step.findings, cells.of(step.child)) }
  claim if result is some(:step(step)) and notes.rankings(puzzle.toys) returns fitting {
    each_rules_out(step.findings, fitting.of(step.child))
  }

  // Following a hint never rules out the answer.
  claim if result is some(:step(step)) { keeps(step.findings, puzzle.answer.of(step.child)) }

  if first_wrong_cell(puzzle, notes.grid(puzzle.toys), about) is some(spot) {
    return :wrong_cell(spot)
  }

  if first_wrong_comparison(puzzle, notes, about) is some((child, wrong)) {
    return :wrong_comparison(child, wrong)
  }

  // The notes on a child who wasn't asked about may still be wrong.
  right = notes.only_right(puzzle.answer)
  proof the_right_notes_lose_no_guess(puzzle, notes)
  step = try next_step(puzzle, right, about)

  // The step's child has no wrong notes, so their column is the same in both.
  proof what_the_right_notes_leave(notes, puzzle.answer, puzzle.toys, step.child)
  proof the_same_notes_rule_out_the_same(step.findings, right, notes, step.child, puzzle.toys)
  :step(step)
}
