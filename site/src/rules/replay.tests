import ./comparison { Comparison }
import ./grid { blank_grid, candidates, orders_that_fit }
import ./helpers { column_of, grid_of, toys_of }
import ./notes { Notes, Spot }

const toys: List<Toy> = [:bear, :car, :duck, :frog]
const turns: List<Child> = [:ada, :milo, :zoe, :ada]

fn replayed(ada: Str, milo: Str, zoe: Str) -> List<Toy> {
  replay(candidates(grid_of(toys, ada, milo, zoe)), turns)
}

test "with no notes, a replay stops before the first pick" {
  expect replay(candidates(blank_grid(toys)), turns) == []
}

test "a replay stops at the first open pick, even if later ones are known" {
  expect replayed("b ? ? ?", "? ? ? ?", "d ? ? ?") == [:bear]
}

test "a child whose favorite has gone needs their next choice" {
  expect replayed("b ? ? ?", "b ? ? ?", "d ? ? ?") == [:bear]
  expect replayed("b ? ? ?", "b c ? ?", "? ? ? ?") == [:bear, :car]
}

test "the last toy needs no note" {
  expect replayed("b ? ? ?", "c ? ? ?", "d ? ? ?") == [:bear, :car, :duck, :frog]
}

test "a pick can be settled though its rank isn't" {
  // The bear has gone, so it doesn't matter which of Milo's top two it is.
  expect replayed("b ? ? ?", "bc bc ? ?", "? ? ? ?") == [:bear, :car]

  // Only the duck and the frog are left, and Zoe likes the duck least.
  expect replayed("b ? ? ?", "c ? ? ?", "? ? ? d") == [:bear, :car, :frog, :duck]
}

test "a blank rank above a noted toy leaves the pick open" {
  expect replayed("? b ? ?", "c ? ? ?", "d ? ? ?") == []
  expect possible_picks(orders_that_fit(column_of(toys, "? b ? ?")), []) == [:car, :duck, :frog]
}

test "notes that no ranking fits settle nothing" {
  expect replayed("b ? ? ?", "c d d ?", "d ? ? ?") == [:bear]
}

test "the rank in doubt is the first that's open and could hold a toy that's left" {
  expect rank_in_doubt(column_of(toys, "b cd cd f"), toys_of("b")) == 1
  expect rank_in_doubt(column_of(toys, "bc bc df df"), toys_of("bc")) == 2
  expect rank_in_doubt(column_of(toys, "b c d f"), []) is none
}

type Rank = Int where 0 <= it < 4

type Edit =
  | place(Child, Rank, Rank)
  | toggle(Child, Rank, Rank)
  | erase(Child, Rank)
  | compare(Child, Rank, Rank)
  | rub_out(Child, Rank, Rank)

// A child, the toy that they like more, and the other.
type Liking = (Child, Toy, Toy)

// Every ranking that the notes allow, found without the grid's help.
fn allowed_by(written: Notes, likings: [Liking], child: Child) -> List<Ranking> {
  var rankings = List<Ranking>()
  for code in 0..256 {
    ranking = [code % 4, code / 4 % 4, code / 16 % 4, code / 64].map(at => toys[at])
    is_allowed = every rank in 0..4 { written.at(Spot { child, rank }).allows(ranking[rank]) }
    is_in_order = likings.all(((whose, better, worse)) => {
      whose != child or not ranking[..ranking.find(better) else 0].has(worse)
    })

    if is_allowed and is_in_order and Set.of(ranking).size == 4 { rankings.push(ranking) }
  }

  rankings
}

test "after any edits, a replay goes just as far as all that the notes allow agrees" (
  edits: List<Edit>,
) {
  var written = Notes.blank(4), likings = List<Liking>()
  for change in edits {
    match change {
      :place(child, rank, toy) => written.place(Spot { child, rank }, toys[toy])
      :toggle(child, rank, toy) => written.toggle(Spot { child, rank }, toys[toy], toys)
      :erase(child, rank) => written.erase(Spot { child, rank })
      :compare(child, better, worse) => if better != worse {
        written.compare(child, toys[better], [toys[worse]])
        likings.retain(it => it != (child, toys[worse], toys[better]))
        likings.push((child, toys[better], toys[worse]))
      }
      :rub_out(child, better, worse) => if better != worse {
        written.rub_out(child, Comparison { better: toys[better], worse: toys[worse] })
        likings.retain(it => it != (child, toys[better], toys[worse]))
      }
    }
  }

  var expected = List<Toy>()
  for child in turns {
    wanted = allowed_by(written, likings, child)
      .map(ranking => ranking.filter(toy => not expected.has(toy))[0])
    if Set.of(wanted).size != 1 { break }
    expected.push(wanted[0])
  }

  fitting = written.rankings(toys)
  expect replay(fitting, turns) == expected
  for child in Child.all {
    expect Set.of(fitting.of(child)) == Set.of(allowed_by(written, likings, child))
  }
}
