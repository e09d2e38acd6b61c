import ./grid { blank_grid, orders_that_fit }
import ./helpers { toys_of }

test "a hint doesn't spell out what its own first finding implies" {
  before = blank_grid(toys_of("bcd")).ada
  expect findings(before, [[:car], [:bear, :duck], [:bear, :duck]], orders_that_fit(before))
    == [Finding { rank: 0, kept: [:car], dropped: [:bear, :duck] }]
}

test "a hint doesn't spell out what its first finding implies together with a comparison" {
  before: Column = [[:bear, :car], [:bear, :car, :duck], [:bear, :duck]]

  // The car is liked more than the duck, so with the bear first the rest is settled.
  expect findings(before, [[:bear], [:car], [:duck]], ["bcd", "cbd", "cdb"].map(toys_of))
    == [Finding { rank: 0, kept: [:bear], dropped: [:car] }]
}
