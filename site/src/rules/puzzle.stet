// A puzzle, and the checks that it has to pass before anyone can be shown it.
import ./cast { Child, Toy, for_each_child }
import ./clue { Clue, Remark }
import ./deduction { deduce, is_dead_end }
import ./division { Division, comes_from_means_same_piles, divide }
import ./grid {
  Candidates, Grid, all_fit, blank_grid, fits, has_only, fits_what_it_is_within, is_within,
}
import ./notes { Notes, the_rankings_are_those_that_fit_as_written }
import ./picking { Ranking, Rankings, are_rankings_of, every_toy_is_taken, is_ranking_of }

pub type Puzzle {
  pub readonly toys: List<Toy>,
  pub readonly divisions: List<Division>,
  pub readonly remarks: List<Remark>,
  pub readonly answer: Rankings,
}
  // Every ranking lists each toy exactly once, and the same rankings are behind every division.
  claim are_rankings_of(@answer, @toys)
  claim every division in @divisions { division.piles == divide(@toys, @answer, division.turns) }
  claim every division in @divisions { division.turns.size == @toys.size }
  claim explains(@answer, @divisions, @remarks)

  // The piles can't establish any remark, since other rankings give the same piles and deny it.
  claim every remark in @remarks {
    any rival: Rankings {
      are_rankings_of(rival, @toys)
        and explains(rival, @divisions, [])
        and not remark.is_true_of(rival)
    }
  }

  // Nobody who finds rankings that agree with all the evidence can be told that they're wrong.
  claim every guess: Rankings {
    if are_rankings_of(guess, @toys) and explains(guess, @divisions, @remarks) { guess == @answer }
  }

  // There's never a need to guess. Where no single clue tells any more, only the answer is left.
  claim every stuck: Grid {
    if has_only(stuck, @toys) and is_dead_end(stuck, clues_of(@divisions, @remarks)) {
      every guess: Rankings {
        if all_fit(guess, stuck) { guess == @answer }
      }
    }
  }

pub fn explains(rankings: Rankings, divisions: [Division], remarks: [Remark]) -> Bool {
  divisions.all(division => division.comes_from(rankings))
    and remarks.all(remark => remark.is_true_of(rankings))
}

// Whether children with these rankings would have ended each day with the piles that are shown.
spec fn gives_the_piles(rankings: Rankings, puzzle: Puzzle) -> Bool {
  every division in puzzle.divisions {
    divide(puzzle.toys, rankings, division.turns) == division.piles
  }
}

// The claims on Puzzle go by the solver's `comes_from`. These two go by what the player sees.
pub proof fn only_the_answer_fits_what_is_shown(puzzle: Puzzle, guess: Rankings) {
  require are_rankings_of(guess, puzzle.toys), gives_the_piles(guess, puzzle)
  require every remark in puzzle.remarks { remark.is_true_of(guess) }
  claim guess == puzzle.answer

  prove every division in puzzle.divisions { division.comes_from(guess) } by {
    comes_from_means_same_piles(division, puzzle.toys, puzzle.answer, guess)
  }
}

pub proof fn the_piles_establish_no_remark(puzzle: Puzzle, remark: Remark) {
  require puzzle.remarks.has(remark)
  claim any rival: Rankings {
    are_rankings_of(rival, puzzle.toys)
      and gives_the_piles(rival, puzzle)
      and not remark.is_true_of(rival)
  }

  prove every rival: Rankings {
    if are_rankings_of(rival, puzzle.toys) and explains(rival, puzzle.divisions, []) {
      gives_the_piles(rival, puzzle)
    }
  } by {
    prove every division in puzzle.divisions {
      divide(puzzle.toys, rival, division.turns) == division.piles
    } by {
      comes_from_means_same_piles(division, puzzle.toys, puzzle.answer, rival)
    }
  }
}

// No toy goes missing, and no two children both get it.
pub proof fn each_toy_is_in_one_pile(puzzle: Puzzle, division: Division, toy: Toy) {
  require puzzle.divisions.has(division), puzzle.toys.has(toy)
  claim any owner: Child {
    every child: Child { division.piles.of(child).has(toy) == (child == owner) }
  }

  every_toy_is_taken(puzzle.toys, puzzle.answer, division.turns)
  if picking.play(puzzle.answer, division.turns).find(toy) is some(turn) {
    prove every child: Child {
      division.piles.of(child).has(toy) == (child == division.turns[turn])
    }
  }
}

// Returns none unless this is a fair puzzle, which can be solved by one clue at a time.
pub fn Puzzle.checked(
  toys: [Toy],
  divisions: [Division],
  remarks: [Remark],
  answer: Rankings,
) -> Puzzle? {
  if divisions.any(division => division.turns.size != toys.size) { return none }
  if not are_rankings_of(answer, toys) or not explains(answer, divisions, remarks) { return none }
  if divisions.any(division => division.piles != divide(toys, answer, division.turns)) {
    return none
  }

  rivals = near_misses(answer, divisions).filter(rival => {
    are_rankings_of(rival, toys) and explains(rival, divisions, [])
  })

  if not remarks.all(remark => rivals.any(rival => not remark.is_true_of(rival))) { return none }
  if not leads_only_to(answer, toys, divisions, remarks) { return none }
  Puzzle { toys, divisions, remarks, answer }
}

// Whether the answer is all that the player's notes leave.
pub fn Puzzle.is_solved_by(self, fitting: Candidates) -> Bool {
  Child.all.all(child => fitting.of(child) == [@answer.of(child)])
}

// Whether the answer's is the one ranking that keeps this child's cells and comparisons.
spec fn leave_only_the_answer(notes: Notes, puzzle: Puzzle, child: Child) -> Bool {
  every ranking: Ranking {
    notes.fit_one_as_written(child, ranking, puzzle.toys) == (ranking == puzzle.answer.of(child))
  }
}

// Right notes always finish the puzzle, and wrong or unfinished ones never do.
pub proof fn solved_just_when_the_notes_leave_the_answer(puzzle: Puzzle, notes: Notes) {
  require notes.has_ranks(puzzle.toys.size)
  claim puzzle.is_solved_by(notes.rankings(puzzle.toys))
    == every child: Child { leave_only_the_answer(notes, puzzle, child) }

  spec fitting = notes.rankings(puzzle.toys)
  prove is_ranking_of(puzzle.answer.of(:ada), puzzle.toys)
  pigeonhole(puzzle.answer.of(:ada), toy => toy, puzzle.toys)
  prove every child: Child {
    (fitting.of(child) == [puzzle.answer.of(child)]) == leave_only_the_answer(notes, puzzle, child)
  } by {
    spec left = fitting.of(child)
    prove every ranking: Ranking {
      left.has(ranking) == notes.fit_one_as_written(child, ranking, puzzle.toys)
    } by {
      the_rankings_are_those_that_fit_as_written(notes, puzzle.toys, child, ranking)
    }

    if leave_only_the_answer(notes, puzzle, child) {
      prove left.has(puzzle.answer.of(child))
      prove if left.size > 1 { left[0] == left[1] }
    }
  }
}

pub fn Puzzle.clues(self) -> List<Clue> { clues_of(@divisions, @remarks) }

// So a hint can't point at a clue that the player hasn't been given.
pub proof fn the_clues_are_what_is_shown(puzzle: Puzzle, clue: Clue) {
  claim puzzle.clues().has(clue) == match clue {
    :division(division) => puzzle.divisions.has(division)
    :remark(remark) => puzzle.remarks.has(remark)
  }
}

fn clues_of(divisions: [Division], remarks: [Remark]) -> List<Clue> {
  remarks.map(remark => Clue.remark(remark)) + divisions.map(division => Clue.division(division))
}

// The rankings that differ from `answer` by one swap of neighbors, and give all the same piles.
pub fn near_misses(answer: Rankings, divisions: [Division]) -> List<Rankings> {
  var found = List<Rankings>()
  for child in Child.all {
    for rank in 1..answer.of(child).size {
      var rival = copy answer
      rival.of(child).swap(rank - 1, rank)
      if explains(rival, divisions, []) { found.push(rival) }
    }
  }

  found
}

fn leads_only_to(answer: Rankings, toys: [Toy], divisions: [Division], remarks: [Remark]) -> Bool {
  claim every guess: Rankings {
    if result and are_rankings_of(guess, toys) and explains(guess, divisions, remarks) {
      guess == answer
    }
  }

  claim every stuck: Grid {
    if result and has_only(stuck, toys) and is_dead_end(stuck, clues_of(divisions, remarks)) {
      every guess: Rankings {
        if all_fit(guess, stuck) { guess == answer }
      }
    }
  }

  start = blank_grid(toys)
  reached = deduce(start, clues_of(divisions, remarks))
  prove every stuck: Grid {
    if has_only(stuck, toys) and is_dead_end(stuck, clues_of(divisions, remarks)) {
      every guess: Rankings {
        if all_fit(guess, stuck) { all_fit(guess, reached) }
      }
    }
  } by {
    prove is_within(stuck, start)
    prove every guess: Rankings {
      if all_fit(guess, stuck) { all_fit(guess, reached) }
    } by {
      fits_what_it_is_within(guess, stuck, reached)
    }
  }

  reached == filled_grid(answer)
}

// The grid that allows these rankings and no others.
pub fn filled_grid(rankings: Rankings) -> Grid {
  claim every other: Rankings {
    if all_fit(other, result) { other == rankings }
  }

  for_each_child(child => rankings.of(child).map(toy => [toy]))
}
