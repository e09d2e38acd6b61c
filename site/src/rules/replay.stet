// Replays a division as far as the player's notes determine it. It never looks at the piles or at
// the answer, so it can't give either away.
import ./cast { Child, Toy }
import ./grid { Candidates, are_among }
import ./picking { Ranking, Rankings, favorite, play }

// Whether a child takes `toy` next, whichever of these rankings is theirs.
fn is_settled(toy: Toy, rankings: [Ranking], taken: [Toy]) -> Bool {
  rankings.size > 0 and rankings.all(ranking => favorite(ranking, taken) == some(toy))
}

fn settled_pick(rankings: [Ranking], taken: [Toy]) -> Toy? {
  toy = try favorite(try rankings.first(), taken)
  if rankings.all(ranking => favorite(ranking, taken) == toy) { toy } else { none }
}

// The picks up to the first one that isn't settled.
pub fn replay(fitting: Candidates, turns: [Child]) -> List<Toy> {
  claim result.size <= turns.size
  claim every turn, toy in result { is_settled(toy, fitting.of(turns[turn]), result[..turn]) }
  claim if result.size < turns.size {
    every toy: Toy { not is_settled(toy, fitting.of(turns[result.size]), result) }
  }

  // A player whose notes are right so far is never shown a pick that didn't happen.
  claim every truth: Rankings {
    if are_among(truth, fitting) { play(truth, turns).starts_with(result) }
  }

  var picks = List<Toy>()
  for child in turns {
    picks.push(settled_pick(fitting.of(child), picks) else break)
  }

  // Both the replay and the real division are runs of favorites.
  prove every truth: Rankings {
    if are_among(truth, fitting) { play(truth, turns).starts_with(picks) }
  }

  picks
}

// The toys that a child might take next, if one of these rankings is theirs.
pub fn possible_picks(rankings: [Ranking], taken: [Toy]) -> List<Toy> {
  claim every toy: Toy {
    result.has(toy) == any ranking in rankings { favorite(ranking, taken) == some(toy) }
  }

  Toy.all.filter(toy => rankings.any(ranking => favorite(ranking, taken) == toy))
}

// The highest rank that could hold the child's next pick, and doesn't yet have just one toy.
pub fn rank_in_doubt(column: [List<Toy>], taken: [Toy]) -> Int? {
  column.find_where(toys => toys.size > 1 and toys.any(toy => not taken.has(toy)))
}
