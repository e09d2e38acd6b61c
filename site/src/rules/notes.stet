// What the player has written: marks in the grid of children against ranks, and comparisons.
import json { Json }
import ./cast { Child, Toy, Trio, for_each_child }
import ./comparison { Comparison, Comparisons }
import ./grid { Candidates, Grid, candidates, fits }
import ./picking { Ranking, Rankings, is_ranking_of }

pub data Spot { child: Child, rank: Size }

// A toy that's placed covers the cell's crossings-out, which come back when it's lifted.
pub data Cell { placed: Toy? = none, crossed: List<Toy> = [] }

pub fn Cell.allows(self, toy: Toy) -> Bool {
  if @placed is some(placed) { placed == toy } else { not @crossed.has(toy) }
}

pub type Notes {
  pub readonly cells: Trio<List<Cell>>,
  pub readonly comparisons: Trio<Comparisons> = for_each_child(_ => Comparisons()),
}
  // No toy is placed twice in one child's ranking.
  claim has_no_repeats(@cells.ada) and has_no_repeats(@cells.milo) and has_no_repeats(@cells.zoe)

pub Notes is Json

fn has_no_repeats(cells: [Cell]) -> Bool {
  every later in 0..cells.size {
    every earlier in 0..later {
      cells[later].placed is none or cells[later].placed != cells[earlier].placed
    }
  }
}

pub fn Notes.blank(toy_count: Size) -> Notes {
  claim result.has_ranks(toy_count)
  claim every child: Child { result.cells.of(child).all(cell => cell == Cell {}) }
  claim every child: Child { result.comparisons.of(child).all.is_empty() }

  Notes { cells: for_each_child(_ => List.filled(toy_count, Cell {})) }
}

pub fn Notes.has_ranks(self, count: Size) -> Bool {
  Child.all.all(child => @cells.of(child).size == count)
}

pub fn Notes.at(self, spot: Spot) -> Cell { @cells.of(spot.child)[spot.rank] }

// The toys that each cell allows.
pub fn Notes.grid(self, toys: [Toy]) -> Grid {
  claim every child: Child { result.of(child).size == @cells.of(child).size }
  claim every child: Child {
    every rank, cell in @cells.of(child) {
      every toy: Toy {
        result.of(child)[rank].has(toy) == (toys.has(toy) and cell.allows(toy))
      }
    }
  }

  claim if toys.all_distinct(toy => toy) {
    every child: Child {
      every allowed in result.of(child) { allowed.all_distinct(toy => toy) }
    }
  }

  for_each_child(child => @cells.of(child).map(cell => toys.filter(toy => cell.allows(toy))))
}

// The rankings that fit the notes. Replays, ticks, hints and the finish all start from these.
pub fn Notes.rankings(self, toys: [Toy]) -> Candidates {
  claim every child: Child {
    every ranking: Ranking {
      result.of(child).has(ranking)
        == (fits(ranking, @grid(toys).of(child)) and @comparisons.of(child).are_true_of(ranking))
    }
  }

  claim if toys.all_distinct(toy => toy) {
    every child: Child { result.of(child).all_distinct(ranking => ranking) }
  }

  by_cells = candidates(@grid(toys))
  for_each_child(child => {
    by_cells.of(child).filter(ranking => @comparisons.of(child).are_true_of(ranking))
  })
}

// Claims say that a ranking "fits the notes" in two ways. `fit_one` and `fit_all` go by `grid`, as
// the code does. Those that are `as_written` go straight to the cells, so that a slip in `grid`
// would show. The two lemmas below them prove that both ways agree.

pub spec fn Notes.fit_one(self, child: Child, ranking: [Toy], toys: [Toy]) -> Bool {
  fits(ranking, @grid(toys).of(child)) and @comparisons.of(child).are_true_of(ranking)
}

pub spec fn Notes.fit_all(self, guess: Rankings, toys: [Toy]) -> Bool {
  every child: Child { @fit_one(child, guess.of(child), toys) }
}

pub spec fn Notes.fit_one_as_written(self, child: Child, ranking: [Toy], toys: [Toy]) -> Bool {
  is_ranking_of(ranking, toys)
    and @cells_fit_as_written(child, ranking)
    and @comparisons.of(child).are_true_of(ranking)
}

// Whether a ranking has each toy that's placed in the child's column, and none that's crossed out.
pub spec fn Notes.cells_fit_as_written(self, child: Child, ranking: [Toy]) -> Bool {
  ranking.size == @cells.of(child).size and every rank, cell in @cells.of(child) {
    match cell.placed {
      some(toy) => ranking[rank] == toy
      none => not cell.crossed.has(ranking[rank])
    }
  }
}

// The rankings that fit the grid are just those that fit the cells as they're written.
pub proof fn the_grid_says_what_the_cells_say(
  notes: Notes,
  toys: [Toy],
  child: Child,
  ranking: [Toy],
) {
  require notes.has_ranks(toys.size)
  claim fits(ranking, notes.grid(toys).of(child))
    == (is_ranking_of(ranking, toys) and notes.cells_fit_as_written(child, ranking))

  if fits(ranking, notes.grid(toys).of(child)) { pigeonhole(ranking, toy => toy, toys) }
}

pub proof fn the_rankings_are_those_that_fit_as_written(
  notes: Notes,
  toys: [Toy],
  child: Child,
  ranking: Ranking,
) {
  require notes.has_ranks(toys.size)
  claim notes.rankings(toys).of(child).has(ranking)
    == notes.fit_one_as_written(child, ranking, toys)

  the_grid_says_what_the_cells_say(notes, toys, child, ranking)
}

// Whether every comparison, and every cell but this one, is as it was, except that a toy may have
// been lifted from another of the same child's ranks.
pub spec fn Notes.differ_only_at(self, before: Notes, spot: Spot, lifted: Toy?) -> Bool {
  @comparisons == before.comparisons and every child: Child {
    @cells.of(child).size == before.cells.of(child).size
      and every rank, cell in before.cells.of(child) {
        if child != spot.child or rank != spot.rank {
          @cells.of(child)[rank].crossed == cell.crossed
            and @cells.of(child)[rank].placed
              == if child == spot.child and cell.placed == lifted { none } else { cell.placed }
        }
      }
  }
}

// Whether the toy is placed at another of the same child's ranks.
pub fn Notes.has_elsewhere(self, spot: Spot, toy: Toy) -> Bool {
  claim result
    == any rank, cell in @cells.of(spot.child) { rank != spot.rank and cell.placed == toy }

  @cells.of(spot.child).find_where(cell => cell.placed == toy) is some(rank) and rank != spot.rank
}

// Puts a toy at a rank. If it was at another of that child's ranks, it moves.
pub fn Notes.place(edit self, spot: Spot, toy: Toy) {
  claim @at(spot).placed == some(toy)
  claim @at(spot).crossed == (old self).at(spot).crossed
  claim @differ_only_at(old self, spot, toy)

  var cells = @cells.of(spot.child).map(cell => {
    if cell.placed == toy { Cell { ..cell, placed: none } } else { cell }
  })

  cells[spot.rank].placed = toy
  @cells.of(spot.child) = cells
}

// Lifts the cell's toy, or if it has none, rubs out its crossings-out.
pub fn Notes.erase(edit self, spot: Spot) {
  spec was = (old self).at(spot)
  claim @at(spot).placed is none
  claim if was.placed is none {
    @at(spot).crossed.is_empty()
  } else {
    @at(spot).crossed == was.crossed
  }

  claim @differ_only_at(old self, spot, none)

  cell = @at(spot)
  @pencil(spot, if cell.placed is none { [] } else { cell.crossed })
}

// Crosses a toy out of a cell that allows it, and lets it into one that doesn't. So a toy that's
// let in beside a placed one makes the cell say "this or that".
pub fn Notes.toggle(edit self, spot: Spot, toy: Toy, toys: [Toy]) {
  claim if toys.has(toy) { @at(spot).allows(toy) != (old self).at(spot).allows(toy) }

  // The other toys stay in or out, unless this one was placed, and its lifting uncovers them.
  spec was = (old self).at(spot)
  claim every other in toys {
    if other != toy {
      @at(spot).allows(other)
        == if was.placed == toy { not was.crossed.has(other) } else { was.allows(other) }
    }
  }

  claim @differ_only_at(old self, spot, none)

  cell = @at(spot)
  crossed = if cell.placed == toy {
    toys.filter(other => other == toy or cell.crossed.has(other))
  } else {
    toys.filter(other => cell.allows(other) == (other == toy))
  }

  @pencil(spot, crossed)
}

// Leaves a cell with just these of the toys.
pub fn Notes.keep_only(edit self, spot: Spot, kept: [Toy], toys: [Toy]) {
  claim every toy in toys { @at(spot).allows(toy) == kept.has(toy) }
  claim @differ_only_at(old self, spot, if kept is [toy] { toy } else { none })

  if kept is [toy] {
    @place(spot, toy)
  } else {
    @pencil(spot, toys.filter(toy => not kept.has(toy)))
  }
}

fn Notes.pencil(edit self, spot: Spot, take crossed: List<Toy>) {
  @cells.of(spot.child)[spot.rank] = Cell { placed: none, crossed }
}

// Whether every cell, and every other child's comparisons, are as they were.
pub spec fn Notes.differ_only_in_comparisons(self, before: Notes, child: Child) -> Bool {
  @cells == before.cells and every other: Child {
    other == child or @comparisons.of(other) == before.comparisons.of(other)
  }
}

// Notes that a child likes one toy more than each of the others. Each replaces its reverse.
pub fn Notes.compare(edit self, child: Child, better: Toy, others: [Toy]) {
  require not others.has(better)
  claim every it: Comparison {
    @comparisons.of(child).all.has(it)
      == ((it.better == better and others.has(it.worse))
        or ((old self).comparisons.of(child).all.has(it)
          and not (it.worse == better and others.has(it.better))))
  }

  claim @differ_only_in_comparisons(old self, child)

  for worse in others { @comparisons.of(child).write(Comparison { better, worse }) }
}

pub fn Notes.rub_out(edit self, child: Child, gone: Comparison) {
  claim every it: Comparison {
    @comparisons.of(child).all.has(it)
      == ((old self).comparisons.of(child).all.has(it) and it != gone)
  }

  claim @differ_only_in_comparisons(old self, child)

  @comparisons.of(child).rub_out(gone)
}

// The right notes, which are those that are true of the answer. A wrong cell is left blank, since
// to let just the right toy back in would give it away.
pub fn Notes.only_right(self, answer: Rankings) -> Notes {
  claim every child: Child {
    result.cells.of(child).size == @cells.of(child).size and every rank, cell in @cells.of(child) {
      result.cells.of(child)[rank]
        == if cell.allows(answer.of(child)[rank]) { cell } else { Cell {} }
    }
  }

  claim every child: Child {
    result.comparisons.of(child).all
      == @comparisons.of(child).all.filter(it => it.is_true_of(answer.of(child)))
  }

  cells = for_each_child(child => {
    List.filled_by(@cells.of(child).size, rank => {
      cell = @at(Spot { child, rank })
      if cell.allows(answer.of(child)[rank]) { cell } else { Cell {} }
    })
  })

  comparisons = for_each_child(child => @comparisons.of(child).only_true_of(answer.of(child)))
  Notes { cells, comparisons }
}

// The answer fits what's left, and so does all that fitted before. A right column isn't touched.
pub proof fn what_the_right_notes_leave(notes: Notes, answer: Rankings, toys: [Toy], child: Child) {
  require notes.has_ranks(toys.size), is_ranking_of(answer.of(child), toys)
  require notes.only_right(answer) returns _

  spec right = notes.only_right(answer)
  claim right.fit_one(child, answer.of(child), toys)
  claim every ranking: Ranking {
    if notes.fit_one(child, ranking, toys) { right.fit_one(child, ranking, toys) }
  }

  claim if notes.fit_one(child, answer.of(child), toys) {
    right.grid(toys).of(child) == notes.grid(toys).of(child)
      and right.comparisons.of(child) == notes.comparisons.of(child)
  }

  prove if notes.fit_one(child, answer.of(child), toys) {
    right.cells.of(child) == notes.cells.of(child)
  }

  prove every rank, allowed in notes.grid(toys).of(child) {
    every toy in allowed { right.grid(toys).of(child)[rank].has(toy) }
  }

  prove every ranking: Ranking {
    if fits(ranking, notes.grid(toys).of(child)) { fits(ranking, right.grid(toys).of(child)) }
  }

  prove right.cells_fit_as_written(child, answer.of(child))
  the_grid_says_what_the_cells_say(right, toys, child, answer.of(child))
}

// What a cell shows. A toy is `inferred` if the rest of its column leaves nothing else.
pub type Mark = blank | placed(Toy) | inferred(Toy) | one_of(List<Toy>)

// `possible` has the toys that the child's whole column leaves for this cell.
pub fn Notes.mark(self, spot: Spot, toys: [Toy], possible: [Toy]) -> Mark {
  claim every toy: Toy { (result == :placed(toy)) == (@at(spot).placed == toy) }
  claim every toy: Toy {
    (result == :inferred(toy)) == (@at(spot).placed is none and possible == [toy])
  }

  claim if result == :blank { @at(spot) == Cell {} }
  claim if result is :one_of(shown) {
    every toy: Toy {
      shown.has(toy) == (toys.has(toy) and @at(spot).allows(toy) and not @has_elsewhere(spot, toy))
    }
  }

  cell = @at(spot)
  if cell.placed is some(toy) { return :placed(toy) }
  if possible is [toy] { return :inferred(toy) }
  if cell.crossed.is_empty() { return :blank }
  :one_of(toys.filter(toy => cell.allows(toy) and not @has_elsewhere(spot, toy)))
}
