// What a hint says that a child did on one day, as far as the piles and the notes tell.
import ./cast { Child, Toy }
import ./clue { Opinion }
import ./deduction { possible_plays }
import ./division { Division }
import ./grid { Candidates, are_among }
import ./picking { Rankings, are_rankings_of, every_toy_is_taken, is_ranking_of, play }

// At this turn the child took one of `taken`, and left all of `passed`.
pub data Choice { turn: Size, taken: List<Toy>, passed: List<Toy> }

// The last turn of all is left out, since it offers no choice.
pub fn choices(division: Division, child: Child, toys: [Toy], fitting: Candidates) -> List<Choice> {
  claim every choice in result {
    choice.turn < toys.size - 1 and division.turns.get(choice.turn) == child
  }

  claim every turn in 0..toys.size - 1 {
    if division.turns.get(turn) == child {
      any choice in result { choice.turn == turn }
    }
  }

  // It's true of all the rankings that fit the notes and give the day's piles.
  claim every guess: Rankings {
    if are_rankings_of(guess, toys)
        and division.turns.size == toys.size
        and division.comes_from(guess)
        and are_among(guess, fitting) {
      every choice in result { choice.happens_in(play(guess, division.turns)) }
    }
  }

  plays = possible_plays(division, fitting)
  var found = List<Choice>()
  for turn in 0..toys.size - 1 {
    invariant every picks in plays {
      if is_ranking_of(picks, toys) {
        every choice in found { choice.happens_in(picks) }
      }
    }

    if division.turns[turn] != child { continue }
    taken = toys.filter(toy => plays.any(picks => picks[turn] == toy))
    passed = toys.filter(toy => plays.all(picks => picks[turn + 1..].has(toy)))
    found.push(Choice { turn, taken, passed })
  }

  prove every guess: Rankings {
    if are_rankings_of(guess, toys) and division.turns.size == toys.size {
      is_ranking_of(play(guess, division.turns), toys)
    }
  } by {
    every_toy_is_taken(toys, guess, division.turns)
  }

  found
}

pub spec fn Choice.happens_in(self, picks: [Toy]) -> Bool {
  @turn < picks.size
    and @taken.has(picks[@turn])
    and every toy in @passed { picks[@turn + 1..].has(toy) }
}

// So a child who took one toy "over" another does like it more.
pub proof fn a_toy_that_is_left_is_liked_less(
  toys: [Toy],
  rankings: Rankings,
  turns: [Child],
  turn: Size,
  left: Toy,
) {
  require are_rankings_of(rankings, toys), turns.size == toys.size

  spec picks = play(rankings, turns)

  require turn < picks.size, picks[turn + 1..].has(left)

  claim Opinion.prefers(picks[turn], left).is_true_of(rankings.of(turns[turn]))

  every_toy_is_taken(toys, rankings, turns)
  spec ranking = rankings.of(turns[turn])
  prove is_ranking_of(ranking, toys)
}
