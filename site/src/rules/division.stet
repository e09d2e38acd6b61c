// One way that the children tried dividing their toys, and the piles that came of it.
import ./cast { Child, Toy, Trio, for_each_child }
import ./picking { Rankings, are_rankings_of, every_toy_is_taken, play }

// `seats` says who takes each turn, by their place in the line. With fewer toys, it's cut short.
pub table Scheme | title: Str        | seats: [Int] {
  rotation       | "Round and round" | [0, 1, 2, 0, 1, 2, 0]
  back_and_forth | "Back and forth"  | [0, 1, 2, 2, 1, 0, 0]
  one_then_two   | "One, then twos"  | [0, 1, 1, 2, 2, 0, 0]
  new_leader     | "Next one starts" | [0, 1, 2, 1, 2, 0, 2]
  pairs          | "Two at a time"   | [0, 0, 1, 1, 2, 2, 0]
}

// Who takes each turn, when the children stand in this line.
pub fn Scheme.turns(self, line: [Child], toy_count: Size) -> List<Child> {
  @seats[..toy_count].map(seat => line[seat])
}

pub type Piles = Trio<List<Toy>>

pub data Division { scheme: Scheme, turns: List<Child>, piles: Piles }

// Each pile is in the order of `toys`, so it gives away nothing about the order of picking.
pub fn divide(toys: [Toy], rankings: Rankings, turns: [Child]) -> Piles {
  // A child's pile has the toys that they picked, and no others.
  claim every child: Child {
    every toy in toys {
      result.of(child).has(toy)
        == any turn, pick in play(rankings, turns) { pick == toy and turns[turn] == child }
    }
  }

  claim every child: Child {
    result.of(child) == toys.filter(toy => result.of(child).has(toy))
  }

  picks = play(rankings, turns)
  for_each_child(
    child => toys.filter(toy => picks.find(toy) is some(turn) and turns[turn] == child)
  )
}

// Whether children with these rankings would take every turn, and only take toys from their piles.
pub fn Division.comes_from(self, rankings: Rankings) -> Bool {
  picks = play(rankings, @turns)
  picks.size == @turns.size
    and every turn in 0..picks.size { @piles.of(@turns[turn]).has(picks[turn]) }
}

// The solver asks `comes_from`, but what the player sees is the piles. The two always agree.
pub proof fn comes_from_means_same_piles(
  division: Division,
  toys: [Toy],
  answer: Rankings,
  guess: Rankings,
) {
  require division.turns.size == toys.size, division.piles == divide(toys, answer, division.turns)
  require are_rankings_of(guess, toys)
  claim division.comes_from(guess) == (divide(toys, guess, division.turns) == division.piles)

  spec turns = division.turns
  spec piles = divide(toys, guess, turns)
  spec picks = play(guess, turns)
  every_toy_is_taken(toys, guess, turns)
  if division.comes_from(guess) {
    prove every child: Child { piles.of(child) == division.piles.of(child) } by {
      prove every toy in toys {
        piles.of(child).has(toy) == division.piles.of(child).has(toy)
      } by {
        prove picks.has(toy)
        if picks.find(toy) is some(turn) {
          prove division.piles.of(turns[turn]).has(toy)
          prove piles.of(turns[turn]).has(toy)
        }
      }

      filter_same(toys, toy => piles.of(child).has(toy), toy => division.piles.of(child).has(toy))
    }

    prove piles.of(:ada) == division.piles.of(:ada)
    prove piles.of(:milo) == division.piles.of(:milo)
    prove piles.of(:zoe) == division.piles.of(:zoe)
  }
}
