// How the children take turns: each always takes their favorite of what remains.
import ./cast { Child, Toy, Trio }

// One child's toys, from their favorite down.
pub type Ranking = List<Toy>

pub type Rankings = Trio<Ranking>

// Whether `ranking` lists each of `toys` exactly once, and nothing else.
pub fn is_ranking_of(ranking: [Toy], toys: [Toy]) -> Bool {
  ranking.size == toys.size
    and toys.all(toy => ranking.has(toy))
    and every rank, toy in ranking { toys.has(toy) and not ranking[..rank].has(toy) }
}

pub fn are_rankings_of(rankings: Rankings, toys: [Toy]) -> Bool {
  Child.all.all(child => is_ranking_of(rankings.of(child), toys))
}

// The toy that a child with this ranking takes, once the toys in `taken` have gone.
pub fn favorite(ranking: [Toy], taken: [Toy]) -> Toy? {
  claim (result is none) == every toy in ranking { taken.has(toy) }
  claim if result is some(choice) {
    not taken.has(choice) and any rank, toy in ranking {
      toy == choice and every better in ranking[..rank] { taken.has(better) }
    }
  }

  for toy in ranking {
    if not taken.has(toy) { return toy }
  }

  none
}

// Whether each of `picks` is the favorite of the child whose turn it is. There may be turns left.
spec fn are_favorites(picks: [Toy], rankings: Rankings, turns: [Child]) -> Bool {
  picks.size <= turns.size and every turn, toy in picks {
    favorite(rankings.of(turns[turn]), picks[..turn]) == some(toy)
  }
}

// The toys in the order that they're taken. It ends early only if a child has none left to want.
pub fn play(rankings: Rankings, turns: [Child]) -> List<Toy> {
  claim are_favorites(result, rankings, turns)
  claim result.size == turns.size or favorite(rankings.of(turns[result.size]), result) is none

  // No toy is taken twice.
  claim every later, toy in result { not result[..later].has(toy) }

  var picks = List<Toy>()
  for child in turns { picks.push(favorite(rankings.of(child), picks) else break) }

  picks
}

// With a turn for each toy, every toy is taken exactly once.
pub proof fn every_toy_is_taken(toys: [Toy], rankings: Rankings, turns: [Child]) {
  require are_rankings_of(rankings, toys), turns.size == toys.size
  claim is_ranking_of(play(rankings, turns), toys)

  spec picks = play(rankings, turns)
  prove every turn, toy in picks { toys.has(toy) } by {
    prove is_ranking_of(rankings.of(turns[turn]), toys)
  }

  // The picks all differ, so there are no more of them than toys. With fewer, the next child would
  // still have one to want.
  pigeonhole(picks, toy => toy, toys)
  if picks.size < turns.size {
    pigeonhole(rankings.of(turns[picks.size]), toy => toy, picks)
  }
}

// The claims rest on `are_rankings_of`, so this says the same in other words.
pub proof fn rankings_list_each_toy_once(toys: [Toy], rankings: Rankings, child: Child, toy: Toy) {
  require are_rankings_of(rankings, toys)
  claim rankings.of(child).count_of(toy) == if toys.has(toy) { 1 } else { 0 }
}
