// Reasons as a careful player does: it looks at one clue at a time, and crosses out whatever that
// clue rules out, given the rest of the grid. It never guesses.
import ./cast { Child, Toy, for_each_child }
import ./clue { Clue, Remark }
import ./division { Division }
import ./grid {
  Candidates, Grid, all_fit, are_all_in, are_among, are_tight, candidates, fits,
  fits_what_it_is_within, is_narrowing, is_within, narrowed_to, orders_that_fit,
}
import ./picking { Ranking, Rankings, favorite, play }

part deduction_proofs

// Whether `child`, with this ranking, would make their share of these picks.
fn would_pick(picks: [Toy], turns: [Child], child: Child, ranking: [Toy]) -> Bool {
  picks.size == turns.size and every turn in 0..turns.size {
    turns[turn] != child or favorite(ranking, picks[..turn]) == picks[turn]
  }
}

// Whether the clue leaves some rankings that fit the grid and have this toy at this rank.
pub spec fn is_possible(toy: Toy, child: Child, rank: Int, grid: Grid, clue: Clue) -> Bool {
  any guess: Rankings {
    all_fit(guess, grid) and clue.is_true_of(guess) and guess.of(child).get(rank) == some(toy)
  }
}

// Whether every toy in `kept` is still possible, given the grid and this one clue.
pub spec fn are_possible(kept: Grid, grid: Grid, clue: Clue) -> Bool {
  every child: Child {
    every rank, toys in kept.of(child) {
      every toy in toys { is_possible(toy, child, rank, grid, clue) }
    }
  }
}

// Whether no clue, taken alone, can cross anything more out.
pub spec fn is_dead_end(grid: Grid, clues: [Clue]) -> Bool {
  every clue in clues { are_possible(grid, grid, clue) }
}

// Whether these picks end in the division's piles, and each child has a ranking that makes theirs.
spec fn is_a_play(picks: [Toy], division: Division, fitting: Candidates) -> Bool {
  picks.size == division.turns.size
    and (every turn, toy in picks { division.piles.of(division.turns[turn]).has(toy) })
    and every child: Child {
      any ranking in fitting.of(child) { would_pick(picks, division.turns, child, ranking) }
    }
}

// The orders in which the toys could have been picked, to end up in the division's piles.
pub fn possible_plays(division: Division, fitting: Candidates) -> List<List<Toy>> {
  claim every truth: Rankings {
    if division.comes_from(truth) and are_among(truth, fitting) {
      result.has(play(truth, division.turns))
    }
  }

  claim every picks in result { is_a_play(picks, division, fitting) }

  turns = division.turns
  orders_that_fit(turns.map(child => division.piles.of(child))).filter(picks => {
    Child.all.all(
      child => fitting.of(child).any(ranking => would_pick(picks, turns, child, ranking))
    )
  })
}

fn narrow_by_division(grid: Grid, fitting: Candidates, division: Division) -> Grid {
  proved require are_all_in(fitting, grid)
  claim every truth: Rankings {
    if are_among(truth, fitting) and division.comes_from(truth) { all_fit(truth, result) }
  }

  claim every child: Child { is_narrowing(result.of(child), grid.of(child)) }
  claim are_possible(result, grid, :division(division))

  plays = possible_plays(division, fitting)
  narrower = for_each_child(child => {
    narrowed_to(grid.of(child), rankings_behind(plays, division.turns, child, fitting.of(child)))
  })

  proof a_division_leaves_rankings(narrower, grid, division, fitting, plays)
  narrower
}

// Those of a child's rankings that go with one of these plays.
fn rankings_behind(
  plays: [List<Toy>],
  turns: [Child],
  child: Child,
  fitting: [Ranking],
) -> List<Ranking> {
  claim every truth: Rankings {
    spec picks = play(truth, turns)
    if picks.size == turns.size and plays.has(picks) and fitting.has(truth.of(child)) {
      result.has(truth.of(child))
    }
  }

  claim every ranking in result {
    fitting.has(ranking) and any picks in plays { would_pick(picks, turns, child, ranking) }
  }

  fitting.filter(ranking => plays.any(picks => would_pick(picks, turns, child, ranking)))
}

// `fitting` has the rankings that the speaker could have.
fn narrow_by_remark(grid: Grid, fitting: [Ranking], remark: Remark) -> Grid {
  proved require every ranking in fitting { fits(ranking, grid.of(remark.speaker)) }
  claim every truth: Rankings {
    if all_fit(truth, grid) and fitting.has(truth.of(remark.speaker)) and remark.is_true_of(truth) {
      all_fit(truth, result)
    }
  }

  claim is_narrowing(result.of(remark.speaker), grid.of(remark.speaker))
  claim every child: Child {
    child == remark.speaker or result.of(child) == grid.of(child)
  }

  claim every truth: Rankings {
    if all_fit(truth, grid) and remark.is_true_of(truth) and are_tight(grid) {
      are_possible(result, grid, :remark(remark))
    }
  }

  column = grid.of(remark.speaker)
  kept = fitting.filter(ranking => remark.opinion.is_true_of(ranking))
  var narrower = copy grid
  narrower.of(remark.speaker) = narrowed_to(column, kept)

  prove every truth: Rankings {
    if all_fit(truth, grid) and remark.is_true_of(truth) and are_tight(grid) {
      are_possible(narrower, grid, :remark(remark))
    }
  } by {
    a_remark_leaves_rankings(narrower, grid, remark, truth)
  }

  narrower
}

// Crosses out what this one clue rules out. `fitting` has the rankings that are left for each child
// whom the clue tells of, and comparisons may have made those fewer than the grid allows.
pub fn narrow(grid: Grid, fitting: Candidates, clue: Clue) -> Grid {
  proved require are_all_in(fitting, grid)

  // It never crosses out anything that could be true.
  claim every truth: Rankings {
    spec is_left = every child: Child {
      if clue.tells_of(child) { fitting.of(child).has(truth.of(child)) }
    }

    if is_left and all_fit(truth, grid) and clue.is_true_of(truth) { all_fit(truth, result) }
  }

  // It adds nothing, and a remark tells only of its speaker.
  claim every child: Child {
    if result.of(child) != grid.of(child) {
      is_narrowing(result.of(child), grid.of(child)) and clue.tells_of(child)
    }
  }

  // It misses nothing, in a grid that's tight and that the clue doesn't contradict.
  claim every truth: Rankings {
    if all_fit(truth, grid) and clue.is_true_of(truth) and are_tight(grid) {
      are_possible(result, grid, clue)
    }
  }

  match clue {
    :division(division) => narrow_by_division(grid, fitting, division)
    :remark(remark) => narrow_by_remark(grid, fitting.of(remark.speaker), remark)
  }
}

// The rankings that fit the grid, for just the children whom the clue tells of. Listing them is
// slow, and a remark needs only its speaker's.
fn candidates_for(clue: Clue, grid: Grid) -> Candidates {
  claim every child: Child {
    every ranking: Ranking {
      result.of(child).has(ranking) == (clue.tells_of(child) and fits(ranking, grid.of(child)))
    }
  }

  :remark(remark) = clue else return candidates(grid)
  for_each_child(child => if child == remark.speaker {
    orders_that_fit(grid.of(child))
  } else {
    []
  })
}

// Goes round the clues until none of them rules out anything more.
pub fn deduce(start: Grid, clues: [Clue]) -> Grid {
  claim every truth: Rankings {
    if all_fit(truth, start) and clues.all(clue => clue.is_true_of(truth)) {
      all_fit(truth, result)
    }
  }

  // It crosses out no more than a player would, who went on until no single clue helped.
  claim every stuck: Grid {
    if is_within(stuck, start) and is_dead_end(stuck, clues) { is_within(stuck, result) }
  }

  var grid = start
  loop {
    before = copy grid
    for clue in clues {
      spec wider = grid
      grid = narrow(grid, candidates_for(clue, grid), clue)

      // Each toy in a dead end has rankings behind it, and `narrow` keeps those.
      prove every stuck: Grid {
        if is_within(stuck, start) and is_dead_end(stuck, clues) { is_within(stuck, grid) }
      } by {
        a_dead_end_survives(stuck, wider, grid, clue)
      }
    }

    if grid == before { return grid }
  }
}
