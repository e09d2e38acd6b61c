import ./grid { blank_grid, candidates, orders_that_fit }
import ./helpers { column_of, grid_of }

const toys: List<Toy> = [:bear, :car, :duck, :frog]
const turns: List<Child> = [:ada, :milo, :zoe, :ada]

fn replayed(ada: Str, milo: Str, zoe: Str) -> List<Toy> {
  replay(candidates(grid_of(toys, ada, milo, zoe)), turns)
}

test "with no notes, a replay stops before the first pick" {
  expect replay(candidates(blank_grid(toys)), turns) == []
}

test "a replay stops at the first open pick, even if later ones are known" {
  expect replayed("b ? ? ?", "? ? ? ?", "d ? ? ?") == [:bear]
}

test "a child whose favorite has gone needs their next choice" {
  expect replayed("b ? ? ?", "b ? ? ?", "d ? ? ?") == [:bear]
  expect replayed("b ? ? ?", "b c ? ?", "? ? ? ?") == [:bear, :car]
}

test "the last toy needs no note" {
  expect replayed("b ? ? ?", "c ? ? ?", "d ? ? ?") == [:bear, :car, :duck, :frog]
}

test "a pick can be settled though its rank isn't" {
  // The bear has gone, so it doesn't matter which of Milo's top two it is.
  expect replayed("b ? ? ?", "bc bc ? ?", "? ? ? ?") == [:bear, :car]

  // Only the duck and the frog are left, and Zoe likes the duck least.
  expect replayed("b ? ? ?", "c ? ? ?", "? ? ? d") == [:bear, :car, :frog, :duck]
}

test "a blank rank above a noted toy leaves the pick open" {
  expect replayed("? b ? ?", "c ? ? ?", "d ? ? ?") == []
  expect possible_picks(orders_that_fit(column_of(toys, "? b ? ?")), []) == [:car, :duck, :frog]
}

test "notes that no ranking fits settle nothing" {
  expect replayed("b ? ? ?", "c d d ?", "d ? ? ?") == [:bear]
}
