// Why `narrow` misses nothing, and `deduce` does no more than a player could.
part of deduction

proof fn a_division_leaves_rankings(
  narrower: Grid,
  grid: Grid,
  division: Division,
  fitting: Candidates,
  plays: [List<Toy>],
) {
  require are_all_in(fitting, grid)
  require every picks in plays { is_a_play(picks, division, fitting) }
  require every child: Child {
    every rank, toys in narrower.of(child) {
      every toy in toys {
        any ranking in fitting.of(child) {
          ranking.get(rank) == some(toy)
            and any picks in plays { would_pick(picks, division.turns, child, ranking) }
        }
      }
    }
  }

  claim are_possible(narrower, grid, :division(division))

  prove every child: Child {
    every rank, toys in narrower.of(child) {
      every toy in toys { is_possible(toy, child, rank, grid, :division(division)) }
    }
  } by {
    spec behind = fitting.of(child).first_where(it => {
      it.get(rank) == some(toy)
        and any picks in plays { would_pick(picks, division.turns, child, it) }
    })

    prove behind is not none
    if behind is some(ranking)
        and plays.first_where(it => would_pick(it, division.turns, child, ranking)) is some(picks) {
      a_play_has_rankings(picks, division, grid, fitting, child, ranking, rank, toy)
    }
  }
}

// Each child's share of a play depends on their ranking alone, so any three that suit it will do.
proof fn a_play_has_rankings(
  picks: [Toy],
  division: Division,
  grid: Grid,
  fitting: Candidates,
  child: Child,
  ranking: Ranking,
  rank: Int,
  toy: Toy,
) {
  require are_all_in(fitting, grid)
  require is_a_play(picks, division, fitting)
  require fitting.of(child).has(ranking), would_pick(picks, division.turns, child, ranking)
  require ranking.get(rank) == some(toy)
  claim is_possible(toy, child, rank, grid, :division(division))

  spec turns = division.turns
  if fitting.of(:ada).first_where(order => would_pick(picks, turns, :ada, order)) is some(ada)
      and fitting.of(:milo).first_where(order => would_pick(picks, turns, :milo, order))
        is some(milo)
      and fitting.of(:zoe).first_where(order => would_pick(picks, turns, :zoe, order))
        is some(zoe) {
    spec guess = with_ranking(Rankings { ada, milo, zoe }, child, ranking)
    picks_are_the_play(picks, turns, guess)
  }
}

pub spec fn with_ranking(rankings: Rankings, child: Child, ranking: Ranking) -> Rankings {
  match child {
    :ada => Rankings { ..rankings, ada: ranking }
    :milo => Rankings { ..rankings, milo: ranking }
    :zoe => Rankings { ..rankings, zoe: ranking }
  }
}

proof fn picks_are_the_play(picks: [Toy], turns: [Child], guess: Rankings) {
  require every child: Child { would_pick(picks, turns, child, guess.of(child)) }
  claim play(guess, turns) == picks

  spec played = play(guess, turns)
  prove every turn, toy in picks { favorite(guess.of(turns[turn]), picks[..turn]) == some(toy) }
  prove every count in 0..=played.size { played[..count] == picks[..count] }
}

// A ranking that suits one child can be put beside the others' true ones.
proof fn a_remark_leaves_rankings(narrower: Grid, grid: Grid, remark: Remark, truth: Rankings) {
  require all_fit(truth, grid), remark.is_true_of(truth), are_tight(grid)
  require every child: Child {
    child == remark.speaker or narrower.of(child) == grid.of(child)
  }

  require every rank, toys in narrower.of(remark.speaker) {
    every toy in toys {
      any ranking: Ranking {
        suits(ranking, remark.speaker, grid, remark) and ranking.get(rank) == some(toy)
      }
    }
  }

  claim are_possible(narrower, grid, :remark(remark))

  prove every child: Child {
    every rank, toys in narrower.of(child) {
      every toy in toys { is_possible(toy, child, rank, grid, :remark(remark)) }
    }
  } by {
    prove any ranking: Ranking {
      suits(ranking, child, grid, remark) and ranking.get(rank) == some(toy)
    }

    prove every ranking: Ranking {
      if suits(ranking, child, grid, remark) and ranking.get(rank) == some(toy) {
        is_possible(toy, child, rank, grid, :remark(remark))
      }
    } by {
      spec guess = with_ranking(truth, child, ranking)
      prove all_fit(guess, grid) and remark.is_true_of(guess) and guess.of(child) == ranking
    }
  }
}

spec fn suits(ranking: Ranking, child: Child, grid: Grid, remark: Remark) -> Bool {
  fits(ranking, grid.of(child)) and (child != remark.speaker or remark.opinion.is_true_of(ranking))
}

proof fn a_dead_end_survives(stuck: Grid, wider: Grid, narrower: Grid, clue: Clue) {
  require is_within(stuck, wider), are_possible(stuck, stuck, clue)
  require every child: Child { narrower.of(child).size == wider.of(child).size }
  require every truth: Rankings {
    if all_fit(truth, wider) and clue.is_true_of(truth) { all_fit(truth, narrower) }
  }

  claim is_within(stuck, narrower)

  prove every child: Child {
    every rank, toys in stuck.of(child) {
      every toy in toys { narrower.of(child)[rank].has(toy) }
    }
  } by {
    prove every guess: Rankings {
      if all_fit(guess, stuck)
          and clue.is_true_of(guess)
          and guess.of(child).get(rank) == some(toy) {
        narrower.of(child)[rank].has(toy)
      }
    } by {
      fits_what_it_is_within(guess, stuck, wider)
    }
  }
}
