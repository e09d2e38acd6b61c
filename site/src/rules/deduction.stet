// Reasons as a careful player does: it looks at one clue at a time, and crosses out whatever that
// clue rules out, given the rest of the grid. It never guesses.
import ./cast { Child, Toy, for_each_child }
import ./clue { Clue, Remark }
import ./division { Division }
import ./grid { Candidates, Grid, all_fit, candidates, is_narrowing, narrowed_to, orders_that_fit }
import ./picking { Ranking, Rankings, favorite, play }

// Whether `child`, with this ranking, would make their share of these picks.
fn would_pick(picks: [Toy], turns: [Child], child: Child, ranking: [Toy]) -> Bool {
  picks.size == turns.size and every turn in 0..turns.size {
    turns[turn] != child or favorite(ranking, picks[..turn]) == picks[turn]
  }
}

// The orders in which the toys could have been picked, to end up in the division's piles.
pub fn possible_plays(division: Division, open: Candidates) -> List<List<Toy>> {
  claim every truth: Rankings {
    if division.comes_from(truth) and every child: Child { open.of(child).has(truth.of(child)) } {
      result.has(play(truth, division.turns))
    }
  }

  turns = division.turns
  orders_that_fit(turns.map(child => division.piles.of(child))).filter(picks => {
    Child.all.all(child => open.of(child).any(ranking => would_pick(picks, turns, child, ranking)))
  })
}

fn narrow_by_division(grid: Grid, division: Division) -> Grid {
  claim every truth: Rankings {
    if all_fit(truth, grid) and division.comes_from(truth) { all_fit(truth, result) }
  }

  claim every child: Child { is_narrowing(result.of(child), grid.of(child)) }

  open = candidates(grid)
  plays = possible_plays(division, open)
  for_each_child(child => {
    narrowed_to(grid.of(child), rankings_behind(plays, division.turns, child, open.of(child)))
  })
}

// Those of a child's rankings that go with one of these plays.
fn rankings_behind(
  plays: [List<Toy>],
  turns: [Child],
  child: Child,
  open: [Ranking],
) -> List<Ranking> {
  claim every truth: Rankings {
    spec picks = play(truth, turns)
    if picks.size == turns.size and plays.has(picks) and open.has(truth.of(child)) {
      result.has(truth.of(child))
    }
  }

  open.filter(ranking => plays.any(picks => would_pick(picks, turns, child, ranking)))
}

fn narrow_by_remark(grid: Grid, remark: Remark) -> Grid {
  claim every truth: Rankings {
    if all_fit(truth, grid) and remark.is_true_of(truth) { all_fit(truth, result) }
  }

  claim is_narrowing(result.of(remark.speaker), grid.of(remark.speaker))
  claim every child: Child {
    child == remark.speaker or result.of(child) == grid.of(child)
  }

  column = grid.of(remark.speaker)
  kept = orders_that_fit(column).filter(ranking => remark.opinion.is_true_of(ranking))
  var narrower = copy grid
  narrower.of(remark.speaker) = narrowed_to(column, kept)
  narrower
}

// Crosses out what this one clue rules out.
pub fn narrow(grid: Grid, clue: Clue) -> Grid {
  // It never crosses out anything that could be true.
  claim every truth: Rankings {
    if all_fit(truth, grid) and clue.is_true_of(truth) { all_fit(truth, result) }
  }

  // It adds nothing, and a remark tells only of its speaker.
  claim every child: Child {
    if result.of(child) != grid.of(child) {
      is_narrowing(result.of(child), grid.of(child)) and clue.tells_of(child)
    }
  }

  match clue {
    :division(division) => narrow_by_division(grid, division)
    :remark(remark) => narrow_by_remark(grid, remark)
  }
}

// Goes round the clues until none of them rules out anything more.
pub fn deduce(start: Grid, clues: [Clue]) -> Grid {
  claim every truth: Rankings {
    if all_fit(truth, start) and clues.all(clue => clue.is_true_of(truth)) {
      all_fit(truth, result)
    }
  }

  var grid = start
  loop {
    before = copy grid
    for clue in clues { grid = narrow(grid, clue) }
    if grid == before { return grid }
  }
}
