// How the player's notes stand against each clue. None of this looks at the answer.
import ./cast { Child, Toy }
import ./clue { Remark }
import ./division { Division }
import ./grid { Candidates, are_among }
import ./picking { Rankings, are_rankings_of, every_toy_is_taken }
import ./puzzle { Puzzle }
import ./replay { replay }

pub type Verdict = open | agrees | clashes

pub fn judge_division(division: Division, fitting: Candidates) -> Verdict {
  // A tick or a cross is right for all the rankings that fit the notes.
  claim every guess: Rankings {
    if result != :open and are_among(guess, fitting) {
      division.comes_from(guess) == (result == :agrees)
    }
  }

  // A day is crossed as soon as its replay strays, and ticked if it gets to the end without that.
  spec shown = replay(fitting, division.turns)
  spec strays = any turn, toy in shown { not division.piles.of(division.turns[turn]).has(toy) }
  claim (result == :clashes) == strays
  claim (result == :agrees) == (not strays and shown.size == division.turns.size)

  picks = replay(fitting, division.turns)
  if first_stray(division, picks) is not none { return :clashes }
  if picks.size == division.turns.size { :agrees } else { :open }
}

// Whether this pick is of a toy that really ended up in another pile.
pub fn is_stray(division: Division, turn: Int, toy: Toy) -> Bool {
  not division.piles.of(division.turns[turn]).has(toy)
}

pub fn first_stray(division: Division, picks: [Toy]) -> Int? {
  for turn, toy in picks {
    if is_stray(division, turn, toy) { return turn }
  }

  none
}

pub fn judge_remark(remark: Remark, fitting: Candidates) -> Verdict {
  claim every guess: Rankings {
    if result != :open and fitting.of(remark.speaker).has(guess.of(remark.speaker)) {
      remark.is_true_of(guess) == (result == :agrees)
    }
  }

  // It's open if the notes allow both answers, or fit no ranking and so allow neither.
  spec may_be_true = any ranking in fitting.of(remark.speaker) {
    remark.opinion.is_true_of(ranking)
  }

  spec may_be_false = any ranking in fitting.of(remark.speaker) {
    not remark.opinion.is_true_of(ranking)
  }

  claim (result == :agrees) == (may_be_true and not may_be_false)
  claim (result == :clashes) == (may_be_false and not may_be_true)

  rankings = fitting.of(remark.speaker)
  if rankings.is_empty() { return :open }
  if rankings.all(ranking => remark.opinion.is_true_of(ranking)) { return :agrees }
  if rankings.any(ranking => remark.opinion.is_true_of(ranking)) { :open } else { :clashes }
}

// Of a full grid that's wrong, the page says to look for the red crosses. There always is one, and
// a full grid that's right has only ticks.
pub proof fn a_full_grid_has_a_cross_unless_it_is_right(
  puzzle: Puzzle,
  fitting: Candidates,
  guess: Rankings,
) {
  require are_rankings_of(guess, puzzle.toys),
    every child: Child { fitting.of(child) == [guess.of(child)] }
  claim every division in puzzle.divisions { judge_division(division, fitting) != :open }
  claim every remark in puzzle.remarks { judge_remark(remark, fitting) != :open }
  claim (guess != puzzle.answer)
    == ((any division in puzzle.divisions { judge_division(division, fitting) == :clashes })
      or (any remark in puzzle.remarks { judge_remark(remark, fitting) == :clashes }))

  prove are_among(guess, fitting)
  prove every division in puzzle.divisions { judge_division(division, fitting) != :open } by {
    every_toy_is_taken(puzzle.toys, guess, division.turns)
    spec shown = replay(fitting, division.turns)
    spec picks = picking.play(guess, division.turns)
    if shown.size < division.turns.size {
      prove picks[..shown.size] == shown
      prove picking.favorite(guess.of(division.turns[shown.size]), shown) == some(picks[shown.size])
    }
  }
}
