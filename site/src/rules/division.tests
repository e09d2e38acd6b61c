import ./picking { is_ranking_of }

const toys: List<Toy> = [:bear, :car, :duck, :frog, :kite, :plane]
const line: List<Child> = [:milo, :zoe, :ada]

const rankings = Rankings {
  ada: [:kite, :bear, :duck, :car, :plane, :frog],
  milo: [:kite, :car, :frog, :plane, :bear, :duck],
  zoe: [:car, :kite, :plane, :duck, :frog, :bear],
}

test "in rotation, each child takes their favorite of what remains" {
  turns = Scheme.rotation.turns(line, 6)
  expect turns == [:milo, :zoe, :ada, :milo, :zoe, :ada]
  expect play(rankings, turns) == [:kite, :car, :bear, :frog, :plane, :duck]
}

test "a pile is in the order of the toy box, and not of the picks" {
  turns = Scheme.back_and_forth.turns(line, 6)
  expect play(rankings, turns) == [:kite, :car, :bear, :duck, :plane, :frog]
  expect divide(toys, rankings, turns)
    == Piles { ada: [:bear, :duck], milo: [:frog, :kite], zoe: [:car, :plane] }
}

test "with six toys, every scheme gives each child two" (scheme: Scheme, child: Child) {
  expect divide(toys, rankings, scheme.turns(line, 6)).of(child).size == 2
}

test "a division comes only from rankings that give its piles" {
  turns = Scheme.rotation.turns(line, 6)
  division = Division { scheme: :rotation, turns, piles: divide(toys, rankings, turns) }
  expect division.comes_from(rankings)
  expect division.comes_from(Rankings {
    ..rankings,
    milo: [:kite, :frog, :car, :plane, :bear, :duck],
  })

  expect not division.comes_from(Rankings { ..rankings, milo: toys })
}

test "a ranking lists each toy exactly once" {
  expect is_ranking_of([:car, :bear], [:bear, :car])
  expect not is_ranking_of([:car, :car], [:bear, :car])
  expect not is_ranking_of([:car], [:bear, :car])
  expect not is_ranking_of([:car, :kite], [:bear, :car])
}

test "each scheme takes turns as its title says" {
  written =
    Scheme.all.map(scheme => scheme.turns(line, 7).map(child => Text(child.label[..1])).join(""))
  expect written == ["MZAMZAM", "MZAAZMM", "MZZAAMM", "MZAZAMA", "MMZZAAM"]
}
