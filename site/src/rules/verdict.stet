// How the player's notes stand against each clue. None of this looks at the answer.
import ./cast { Child, Toy }
import ./clue { Remark }
import ./division { Division }
import ./grid { Candidates }
import ./picking { Rankings }
import ./replay { replay }

pub type Verdict = open | agrees | clashes

pub fn judge_division(division: Division, open: Candidates) -> Verdict {
  // A tick or a cross is right for all the rankings that fit the notes.
  claim every guess: Rankings {
    if result != :open and every child: Child { open.of(child).has(guess.of(child)) } {
      division.comes_from(guess) == (result == :agrees)
    }
  }

  picks = replay(open, division.turns)
  if first_stray(division, picks) is not none { return :clashes }
  if picks.size == division.turns.size { :agrees } else { :open }
}

// Whether this pick is of a toy that really ended up in another pile.
pub fn is_stray(division: Division, turn: Int, toy: Toy) -> Bool {
  not division.piles.of(division.turns[turn]).has(toy)
}

pub fn first_stray(division: Division, picks: [Toy]) -> Int? {
  for turn, toy in picks {
    if is_stray(division, turn, toy) { return turn }
  }

  none
}

pub fn judge_remark(remark: Remark, open: Candidates) -> Verdict {
  claim every guess: Rankings {
    if result != :open and open.of(remark.speaker).has(guess.of(remark.speaker)) {
      remark.is_true_of(guess) == (result == :agrees)
    }
  }

  rankings = open.of(remark.speaker)
  if rankings.is_empty() { return :open }
  if rankings.all(ranking => remark.opinion.is_true_of(ranking)) { return :agrees }
  if rankings.any(ranking => remark.opinion.is_true_of(ranking)) { :open } else { :clashes }
}
