import ./grid { blank_grid }
import ./helpers { four_toy_day, grid_of, toys_of }

const toys: List<Toy> = [:bear, :car, :duck, :frog]

test "a pile doesn't say which of its toys was picked first" {
  fitting = candidates(blank_grid(toys))
  expect possible_plays(four_toy_day(), fitting) == [toys_of("bcdf"), toys_of("fcdb")]
}

fn narrowed(grid: Grid, clue: Clue) -> Grid { narrow(grid, candidates_for(clue, grid), clue) }

test "a division crosses out what its piles rule out" {
  // Ada's favorite is in her pile. Milo took the car over two toys, and Zoe the duck over one.
  expect narrowed(blank_grid(toys), :division(four_toy_day()))
    == grid_of(toys, "bf ? ? ?", "bcf ? bdf bdf", "? ? ? bcf")
}

test "a note on one child tells more about the others" {
  // Ada took the bear first, so the frog was still there for Milo and Zoe to pass over.
  expect narrowed(grid_of(toys, "b ? ? ?", "? ? ? ?", "? ? ? ?"), :division(four_toy_day()))
    == grid_of(toys, "b cdf cdf cdf", "bc ? bdf bdf", "bcd ? ? bcf")
}

test "a remark tells only of its speaker" {
  remark = Remark { speaker: :milo, opinion: :prefers(:duck, :car) }
  expect narrowed(blank_grid(toys), :remark(remark))
    == grid_of(toys, "? ? ? ?", "bdf ? ? bcf", "? ? ? ?")
}

test "deducing goes back to a clue that it has already used" {
  opinions: List<clue.Opinion> = [
    :prefers(:frog, :duck), :prefers(:duck, :car), :prefers(:car, :bear),
  ]
  clues = opinions.map(opinion => Clue.remark(Remark { speaker: :zoe, opinion }))
  expect deduce(blank_grid(toys), clues) == grid_of(toys, "? ? ? ?", "? ? ? ?", "f d c b")
}
