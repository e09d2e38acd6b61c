// Reads a hint about a day as a player would who has only its words and their notes on the child.
// It shares no code with the hint's writer.
import random
import ./cast { Child, Toy }
import ./helpers { scribbled_all_over, toys_named }
import ./hint { next_hint }
import ./hint_words { conclusion, reasons }
import ./notes { Notes, Spot }
import ./puzzle { Puzzle }
import ./setter { set_puzzle }
import ./shelf { Level, PuzzleId }

// The child took one of `taken`, and left one toy from each list in `left`.
data Turn { offered: Int, taken: List<Toy>, left: List<List<Toy>> }

// One toy was taken over another.
type Pair = (Toy, Toy)

// One pair from each list in `overs` happened, at some turn.
data Reading { turns: List<Turn> = [], overs: List<List<Pair>> = [] }

fn read_reasons(told: [Text], child: Child, toy_count: Size) -> Reading {
  offers = ["two toys", "three toys", "four toys", "five toys", "six toys"]
  var reading = Reading {}
  for line in told {
    if line.cut_text(" to choose from, {child.label} must have taken ") is (offer, some(rest)) {
      (taken, passed) = rest.cut_text(", over ")
      reading.turns.push(Turn {
        offered: offers.find_where(it => offer == "With {it}").map(at => at + 2) else toy_count,
        taken: toys_named(taken),
        left: toys_named(passed else "").map(toy => [toy]),
      })
    } else if line.strip_suffix(" was also on offer.") is some(either) {
      expect either.contains(" or ")
      reading.turns[reading.turns.size - 1].left.push(toys_named(either))
    } else if line.strip_prefix("At some point, {child.label} must have taken ") is some(rest) {
      reading.overs.push(rest.split_text(", or ").list().map(read_pair))
    } else {
      panic("a line makes no sense: {line}")
    }
  }

  reading
}

fn read_pair(text: Str) -> Pair {
  (taken, some(left)) = text.cut_text(" over ") else panic("this isn't a pair: {text}")
  (toys_named(taken)[0], toys_named(left)[0])
}

fn subsets(toys: [Toy], size: Int) -> List<List<Toy>> {
  if size == 0 { return [[]] }
  if toys.size < size { return [] }
  subsets(toys[1..], size - 1).map(rest => toys[..1] + rest) + subsets(toys[1..], size)
}

// Whether the turns could go as they're told, whatever the others take in between. `remaining` is
// in the order that the child likes it, and `so_far` has the pairs from earlier turns.
fn could_happen(turns: [Turn], overs: [List<Pair>], remaining: [Toy], so_far: [Pair]) -> Bool {
  turn = turns.first() else return overs.all(pairs => pairs.any(pair => so_far.has(pair)))
  for at, pick in remaining {
    if not turn.taken.has(pick) { continue }
    for left in subsets(remaining[at + 1..], turn.offered - 1) {
      if turn.left.all(either => either.any(toy => left.has(toy)))
          and could_happen(turns[1..], overs, left, so_far + left.map(toy => (pick, toy))) {
        return true
      }
    }
  }

  false
}

fn fits_reasons(rankings: [List<Toy>], told: [Text], child: Child) -> List<Toy>? {
  reading = read_reasons(told, child, (try rankings.first()).size)
  rankings.first_where(ranking => could_happen(reading.turns, reading.overs, ranking, []))
}

// Follows hints until there are no more, and returns how many had more than a sentence for each
// turn.
fn read_to_the_finish(puzzle: Puzzle, start: Notes, about: Child? = none) -> Int {
  toys = puzzle.toys
  var written = copy start, longer = 0
  while next_hint(puzzle, written, about: about) is some(hint) {
    if hint is :step(step) and step.clue is :division(_) {
      fitting = written.only_right(puzzle.answer).rankings(toys)
      told = reasons(step, toys)
      expect fits_reasons([puzzle.answer.of(step.child)], told, step.child) is not none

      // These fit the notes, and go against something that the hint concludes.
      rivals = step.findings.flat_map(finding => {
        said = conclusion(finding, step.child, toys.size)
        (named, is_denial) = (toys_named(said), said.contains(" isn't "))
        against =
          fitting.of(step.child).filter(ranking => named.has(ranking[finding.rank]) == is_denial)
        expect not against.is_empty()
        against
      })

      expect fits_reasons(rivals, told, step.child) is none

      // Each further sentence is needed.
      for at, line in told {
        if line.starts_with("With ") { continue }
        expect fits_reasons(rivals, told[..at] + told[at + 1..], step.child) is not none
      }

      if told.any(line => not line.starts_with("With ")) { longer += 1 }
    }

    hint.write_in(edit written, puzzle)
  }

  longer
}

test "from blank grids, each hint's reasons are enough for its conclusions, and none is spare" {
  set_time_limit(120s)
  (level, longer) = each((Level.gentle, 0), (:curious, 2), (:tricky, 6), (:fiendish, 12))
  expect longer == level.puzzles().sum(id => {
    read_to_the_finish(set_puzzle(id), Notes.blank(level.toy_count))
  })
}

// For each child, crosses out a random share of the wrong toys, and writes a random share of the
// right comparisons. The shares are percentages below these, so by default nothing is compared.
fn random_right_notes(
  puzzle: Puzzle,
  seed: u64,
  crossed_below: Int,
  compared_below: Int = 1,
) -> Notes {
  var written = Notes.blank(puzzle.toys.size), rng = random.new(seed)
  for child in Child.all {
    (compared, crossed) = (rng.below(compared_below), rng.below(crossed_below))
    ranking = puzzle.answer.of(child)
    for rank, right in ranking {
      written.compare(child, right, ranking[rank + 1..].filter(_ => rng.below(100) < compared))
      for toy in puzzle.toys {
        if toy != right and rng.below(100) < crossed {
          written.toggle(Spot { child, rank }, toy, puzzle.toys)
        }
      }
    }
  }

  written
}

test "from any right notes, the same holds" (id: PuzzleId, seed: u64) {
  set_time_limit(120s)
  puzzle = set_puzzle(id)
  _ = read_to_the_finish(puzzle, random_right_notes(puzzle, seed, crossed_below: 60))
}

test "with right comparisons too, the same holds" (id: PuzzleId, seed: u64) {
  set_time_limit(120s)
  puzzle = set_puzzle(id)
  written = random_right_notes(puzzle, seed, crossed_below: 20, compared_below: 50)
  _ = read_to_the_finish(puzzle, written)
}

test "it holds of the hints about each child, from blank grids" {
  set_time_limit(120s)
  (level, child) = (each(Level.all), each(Child.all))
  for id in level.puzzles() {
    _ = read_to_the_finish(set_puzzle(id), Notes.blank(level.toy_count), about: child)
  }
}

test "it holds of them from any notes, right or wrong" (id: PuzzleId, child: Child, seed: u64) {
  set_time_limit(120s)
  puzzle = set_puzzle(id)
  _ = read_to_the_finish(puzzle, scribbled_all_over(puzzle, seed), about: child)
}
