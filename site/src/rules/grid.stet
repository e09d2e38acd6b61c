// What's known about the rankings, as the toys that each rank could still hold.
import ./cast { Child, Toy, Trio, for_each_child }
import ./picking { Ranking, Rankings }

// The toys that are allowed in each place of an order, from the first place on.
pub type Column = List<List<Toy>>

pub type Grid = Trio<Column>

// The rankings that each child could have. Those that fit the notes are usually called `fitting`.
pub type Candidates = Trio<List<Ranking>>

pub fn blank_grid(toys: [Toy]) -> Grid { for_each_child(_ => List.filled(toys.size, toys.list())) }

// Whether the grid has a rank for each of these toys, and names no others.
pub spec fn has_only(grid: Grid, toys: [Toy]) -> Bool {
  every child: Child {
    grid.of(child).size == toys.size and every allowed in grid.of(child) {
      every toy in allowed { toys.has(toy) }
    }
  }
}

// Whether `order` has an allowed toy in each place, and no toy twice.
pub fn fits(order: [Toy], column: [List<Toy>]) -> Bool {
  order.size == column.size
    and every place, toy in order { column[place].has(toy) and not order[..place].has(toy) }
}

pub fn all_fit(rankings: Rankings, grid: Grid) -> Bool {
  Child.all.all(child => fits(rankings.of(child), grid.of(child)))
}

// Whether each child's ranking is one of their candidates.
pub spec fn are_among(rankings: Rankings, fitting: Candidates) -> Bool {
  every child: Child { fitting.of(child).has(rankings.of(child)) }
}

pub spec fn are_all_in(fitting: Candidates, grid: Grid) -> Bool {
  every child: Child {
    every ranking in fitting.of(child) { fits(ranking, grid.of(child)) }
  }
}

// Whether `inner` allows nothing that `outer` doesn't.
pub spec fn is_within(inner: Grid, outer: Grid) -> Bool {
  every child: Child {
    inner.of(child).size == outer.of(child).size and every rank, toys in inner.of(child) {
      every toy in toys { outer.of(child)[rank].has(toy) }
    }
  }
}

pub proof fn fits_what_it_is_within(rankings: Rankings, inner: Grid, outer: Grid) {
  require all_fit(rankings, inner), is_within(inner, outer)
  claim all_fit(rankings, outer)
}

// There are at most 5,040 orders of seven toys, which is few enough to list.
pub fn orders_that_fit(column: [List<Toy>]) -> List<List<Toy>> {
  claim every order in result { fits(order, column) }
  claim every order: List<Toy> {
    if fits(order, column) { result.has(order) }
  }

  // None is listed twice, so a list of one means that the column leaves just one order.
  claim if every toys in column { toys.all_distinct(toy => toy) } {
    result.all_distinct(order => order)
  }

  last = column.last() else return [[]]
  starts = orders_that_fit(column[..column.size - 1])
  orders = starts.flat_map(start => with_one_more(start, last))

  // An order that fits is a shorter one that fits, with one more toy.
  prove every order: List<Toy> {
    if fits(order, column) { orders.has(order) }
  } by {
    spec start = order[..order.size - 1]
    prove fits(start, column[..column.size - 1])
    prove starts.has(start)
    prove order == start + [order[order.size - 1]]
  }

  prove if every toys in column { toys.all_distinct(toy => toy) } {
    orders.all_distinct(order => order)
  } by {
    extensions_differ(starts, last)
  }

  orders
}

proof fn extensions_differ(starts: [List<Toy>], allowed: [Toy]) {
  require starts.all_distinct(start => start), allowed.all_distinct(toy => toy)
  require every start in starts { with_one_more(start, allowed) returns _ }
  claim starts.flat_map(start => with_one_more(start, allowed)).all_distinct(order => order)

  if starts.last() is some(last) {
    spec earlier = starts[..starts.size - 1]
    extensions_differ(earlier, allowed)
    spec front = earlier.flat_map(start => with_one_more(start, allowed))
    spec back = with_one_more(last, allowed)
    prove back.all_distinct(order => order)
    prove every order in front { earlier.has(order[..order.size - 1]) }
  }
}

fn with_one_more(start: [Toy], allowed: [Toy]) -> List<List<Toy>> {
  allowed.filter(toy => not start.has(toy)).map(toy => start + [toy])
}

pub fn candidates(grid: Grid) -> Candidates {
  claim every child: Child {
    every ranking: Ranking {
      result.of(child).has(ranking) == fits(ranking, grid.of(child))
    }
  }

  claim every child: Child {
    if every toys in grid.of(child) { toys.all_distinct(toy => toy) } {
      result.of(child).all_distinct(ranking => ranking)
    }
  }

  for_each_child(child => orders_that_fit(grid.of(child)))
}

// Whether `after` is `before` with some toys crossed out, or with none.
pub spec fn is_narrowing(after: [List<Toy>], before: [List<Toy>]) -> Bool {
  after.size == before.size
    and every place, toys in after { toys == before[place].filter(toy => toys.has(toy)) }
}

// Keeps a toy in a place only if one of `orders` has it there.
pub fn narrowed_to(column: [List<Toy>], orders: [List<Toy>]) -> Column {
  claim result.size == column.size
  claim is_narrowing(result, column)
  claim every order in orders {
    if fits(order, column) { fits(order, result) }
  }

  claim every place, toys in result {
    every toy: Toy {
      toys.has(toy) == (column[place].has(toy) and any order in orders { order.get(place) == toy })
    }
  }

  List.filled_by(column.size, place => {
    column[place].filter(toy => orders.any(order => order.get(place) == toy))
  })
}

pub spec fn is_tight(column: [List<Toy>]) -> Bool {
  every place, toys in column {
    every toy in toys {
      any order: List<Toy> { fits(order, column) and order.get(place) == some(toy) }
    }
  }
}

pub spec fn are_tight(grid: Grid) -> Bool {
  every child: Child { is_tight(grid.of(child)) }
}

// The toys that these rankings leave for each cell.
pub fn narrowed_grid(grid: Grid, fitting: Candidates) -> Grid {
  claim if are_all_in(fitting, grid) { are_all_in(fitting, result) and are_tight(result) }
  claim every child: Child { is_narrowing(result.of(child), grid.of(child)) }
  claim every child: Child {
    every rank, toys in result.of(child) {
      every toy: Toy {
        toys.has(toy)
          == (grid.of(child)[rank].has(toy)
            and any ranking in fitting.of(child) { ranking.get(rank) == some(toy) })
      }
    }
  }

  for_each_child(child => narrowed_to(grid.of(child), fitting.of(child)))
}

test "a blank column fits every order once" {
  orders = orders_that_fit(blank_grid([:bear, :car, :duck, :frog]).ada)
  expect orders.size == 24 and Set.of(orders).size == 24
}

test "two toys that share two places are ruled out of the others" {
  column: Column = [[:bear, :car], [:bear, :car, :duck], [:bear, :car]]
  expect narrowed_to(column, orders_that_fit(column)) == [[:bear, :car], [:duck], [:bear, :car]]
}
