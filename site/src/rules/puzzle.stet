// A puzzle, and the checks that it has to pass before anyone can be shown it.
import ./cast { Child, Toy, for_each_child }
import ./clue { Clue, Remark }
import ./deduction { deduce }
import ./division { Division, divide }
import ./grid { Candidates, Grid, all_fit, blank_grid }
import ./picking { Rankings, are_rankings_of }

pub type Puzzle {
  pub readonly toys: List<Toy>,
  pub readonly divisions: List<Division>,
  pub readonly remarks: List<Remark>,
  pub readonly answer: Rankings,
}
  // Every ranking lists each toy exactly once, and the same rankings are behind every division.
  claim are_rankings_of(@answer, @toys)
  claim every division in @divisions { division.piles == divide(@toys, @answer, division.turns) }
  claim explains(@answer, @divisions, @remarks)

  // The piles can't establish any remark, since other rankings give the same piles and deny it.
  claim every remark in @remarks {
    any rival: Rankings {
      are_rankings_of(rival, @toys)
        and explains(rival, @divisions, [])
        and not remark.is_true_of(rival)
    }
  }

  // Nobody who finds rankings that agree with all the evidence can be told that they're wrong.
  claim every guess: Rankings {
    if are_rankings_of(guess, @toys) and explains(guess, @divisions, @remarks) { guess == @answer }
  }

pub fn explains(rankings: Rankings, divisions: [Division], remarks: [Remark]) -> Bool {
  divisions.all(division => division.comes_from(rankings))
    and remarks.all(remark => remark.is_true_of(rankings))
}

// Returns none unless this is a fair puzzle, which can be solved by one clue at a time.
pub fn Puzzle.checked(
  toys: [Toy],
  divisions: [Division],
  remarks: [Remark],
  answer: Rankings,
) -> Puzzle? {
  if not are_rankings_of(answer, toys) or not explains(answer, divisions, remarks) { return none }
  if divisions.any(division => division.piles != divide(toys, answer, division.turns)) {
    return none
  }

  rivals = near_misses(answer, divisions).filter(rival => {
    are_rankings_of(rival, toys) and explains(rival, divisions, [])
  })

  if not remarks.all(remark => rivals.any(rival => not remark.is_true_of(rival))) { return none }
  if not leads_only_to(answer, toys, divisions, remarks) { return none }
  Puzzle { toys, divisions, remarks, answer }
}

// Whether the answer is all that the player's notes leave.
pub fn Puzzle.is_solved_by(self, open: Candidates) -> Bool {
  Child.all.all(child => open.of(child) == [@answer.of(child)])
}

pub fn Puzzle.clues(self) -> List<Clue> { clues_of(@divisions, @remarks) }

fn clues_of(divisions: [Division], remarks: [Remark]) -> List<Clue> {
  remarks.map(remark => Clue.remark(remark)) + divisions.map(division => Clue.division(division))
}

// The rankings that differ from `answer` by one swap of neighbors, and give all the same piles.
pub fn near_misses(answer: Rankings, divisions: [Division]) -> List<Rankings> {
  var found = List<Rankings>()
  for child in Child.all {
    for rank in 1..answer.of(child).size {
      var rival = copy answer
      rival.of(child).swap(rank - 1, rank)
      if explains(rival, divisions, []) { found.push(rival) }
    }
  }

  found
}

fn leads_only_to(answer: Rankings, toys: [Toy], divisions: [Division], remarks: [Remark]) -> Bool {
  claim every guess: Rankings {
    if result and are_rankings_of(guess, toys) and explains(guess, divisions, remarks) {
      guess == answer
    }
  }

  deduce(blank_grid(toys), clues_of(divisions, remarks)) == filled_grid(answer)
}

// The grid that allows these rankings and no others.
pub fn filled_grid(rankings: Rankings) -> Grid {
  claim every other: Rankings {
    if all_fit(other, result) { other == rankings }
  }

  for_each_child(child => rankings.of(child).map(toy => [toy]))
}
