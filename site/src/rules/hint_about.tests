// Hints about one child, beside a slow model that's written from the rules under
// "Hints" in README.md.
import random
import ./cast { Child, Toy, for_each_child }
import ./clue { Clue }
import ./comparison { Comparison }
import ./finding { Finding }
import ./grid { Candidates, Column, candidates }
import ./helpers { notes_of, scribbled_all_over, write_comparisons }
import ./hint { Hint, next_hint }
import ./notes { Notes, Spot }
import ./picking { Ranking, Rankings }
import ./puzzle { Puzzle }
import ./setter { set_puzzle }
import ./shelf { Level, PuzzleId }
import ./verdict { judge_division }

// The rankings that keep each of the child's notes that's right.
fn kept_by_right_notes(puzzle: Puzzle, notes: Notes, child: Child) -> List<Ranking> {
  truth = puzzle.answer.of(child)
  candidates(grid.blank_grid(puzzle.toys)).of(child).filter(ranking => {
    (every rank, cell in notes.cells.of(child) {
      cell.allows(ranking[rank]) or not cell.allows(truth[rank])
    })
      and notes.comparisons.of(child).all
        .all(it => { it.is_true_of(ranking) or not it.is_true_of(truth) })
  })
}

// The rankings that the clue leaves for the child, by trying all three children's together.
fn left_by(clue: Clue, child: Child, fitting: Candidates) -> List<Ranking> {
  var left = Set<Ranking>()
  for ada in fitting.ada {
    for milo in fitting.milo {
      for zoe in fitting.zoe {
        guess = Rankings { ada, milo, zoe }
        if clue.is_true_of(guess) { left.add(guess.of(child)) }
      }
    }
  }

  left.into_list()
}

fn cells_of(rankings: [Ranking], toys: [Toy]) -> Column {
  List.filled_by(toys.size, rank => toys.filter(toy => rankings.any(it => it[rank] == toy)))
}

// As much of a hint as the model works out. Of a step's findings, that's only the first.
type Gist = wrong_cell(Spot) | wrong_comparison(Child, Comparison) | step(Clue, Child, Finding)

fn gist(hint: Hint?) -> Gist? {
  match try hint {
    :wrong_cell(spot) => :wrong_cell(spot)
    :wrong_comparison(child, it) => :wrong_comparison(child, it)
    :step(step) => :step(step.clue, step.child, step.findings[0])
  }
}

fn model(puzzle: Puzzle, notes: Notes, child: Child) -> Gist? {
  truth = puzzle.answer.of(child)
  for rank, cell in notes.cells.of(child) {
    if not cell.allows(truth[rank]) { return :wrong_cell(Spot { child, rank }) }
  }

  wrong = notes.comparisons.of(child).all.filter(it => not it.is_true_of(truth))
  if wrong.min_by(it => "{it.better.name} {it.worse.name}") is some(first) {
    return :wrong_comparison(child, first)
  }

  fitting = for_each_child(whose => kept_by_right_notes(puzzle, notes, whose))
  before = cells_of(fitting.of(child), puzzle.toys)
  var best: Gist? = none
  for clue in puzzle.clues() {
    for rank, kept in cells_of(left_by(clue, child, fitting), puzzle.toys) {
      dropped = before[rank].filter(toy => not kept.has(toy))
      if dropped.is_empty() or (best is some(:step(_, _, it)) and it.kept.size <= kept.size) {
        continue
      }

      best = :step(clue, child, Finding { rank, kept, dropped })
    }
  }

  best
}

test "from any notes on four toys, a hint about a child is the model's" (seed: u64) {
  set_time_limit(120s)
  var rng = random.new(seed)
  puzzle = set_puzzle(Level.gentle.puzzles()[rng.below(24)])
  var written = scribbled_all_over(puzzle, seed)
  for _ in 0..4 {
    child = Child.all[rng.below(3)]
    found = next_hint(puzzle, written, about: child)
    expect gist(found) == model(puzzle, written, child)
    if found is some(it) { it.write_in(edit written, puzzle) }
  }
}

test "where Hint is about a child, so is theirs, word for word" (id: PuzzleId, seed: u64) {
  set_time_limit(120s)
  puzzle = set_puzzle(id)
  var written = scribbled_all_over(puzzle, seed)
  while next_hint(puzzle, written) is some(found) {
    expect next_hint(puzzle, written, about: found.child()) == found
    found.write_in(edit written, puzzle)
  }
}

test "whatever the other children's notes, a hint about a child points at no ticked day" (
  id: PuzzleId,
  child: Child,
  seed: u64,
) {
  set_time_limit(120s)
  puzzle = set_puzzle(id)
  var written = scribbled_all_over(puzzle, seed)
  while next_hint(puzzle, written, about: child) is some(found) {
    expect found.child() == child
    if found is :step(step) and step.clue is :division(division) {
      expect judge_division(division, written.rankings(puzzle.toys)) != :agrees
    }

    found.write_in(edit written, puzzle)
  }
}

test "a hint about a child uses the right notes on another, and not the wrong ones" {
  puzzle = set_puzzle(PuzzleId { level: :gentle, number: 1 })
  blank = Notes.blank(4)
  right = notes_of(puzzle.toys, "p ? ? ?", "? ? ? ?", "? ? ? ?")
  expect gist(next_hint(puzzle, right, about: :milo))
    != gist(next_hint(puzzle, blank, about: :milo))

  // Ada's favorite is the plane. If it were the kite, Monday would settle Milo's wrongly.
  var wrong = notes_of(puzzle.toys, each("k ? ? ?", "b ? ? ?", "r ? ? ?"), "? ? ? ?", "? ? ? ?")
  write_comparisons(edit wrong, :zoe, "kite > bear plane robot")
  expect next_hint(puzzle, wrong, about: :milo) == next_hint(puzzle, blank, about: :milo)
  mixed = notes_of(puzzle.toys, "p b ? ?", "? ? ? ?", "? ? ? ?")
  expect next_hint(puzzle, mixed, about: :milo) == next_hint(puzzle, right, about: :milo)
}
