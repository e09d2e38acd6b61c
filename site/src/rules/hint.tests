import ./grid { blank_grid, candidates }
import ./helpers { grid_of, toys_of }
import ./setter { set_puzzle }
import ./shelf { Level, PuzzleId }

fn first_puzzle() -> Puzzle { set_puzzle(PuzzleId { level: :gentle, number: 1 }) }

test "hints alone solve every puzzle" {
  set_time_limit(120s)
  for id in each(Level.all).puzzles() {
    puzzle = set_puzzle(id)
    var written = Notes.blank(puzzle.toys.size)
    while next_hint(puzzle, written.grid(puzzle.toys)) is some(hint) {
      :step(step) = hint else panic("a hint led to a mistake")
      expect 1 <= step.findings.size <= 3 and step.findings.all(finding => finding.dropped.size > 0)
      hint.write_in(edit written, puzzle)
    }

    expect puzzle.is_solved_by(candidates(written.grid(puzzle.toys)))
  }
}

// A mark's rank and toy wrap round, to suit a puzzle of any size.
type Scribble = place(Child, u8, u8) | toggle(Child, u8, u8)
type Scribbles = List<Scribble> where it.size <= 20

test "hints solve a puzzle from any marks, right or wrong" (id: PuzzleId, scribbles: Scribbles) {
  set_time_limit(120s)
  puzzle = set_puzzle(id)
  toys = puzzle.toys
  var written = Notes.blank(toys.size)
  for scribble in scribbles {
    (:place(child, rank, toy) | :toggle(child, rank, toy)) = scribble
    spot = Spot { child, rank: rank % toys.size }
    if scribble is :place(..) {
      written.place(spot, toys[toy % toys.size])
    } else {
      written.toggle(spot, toys[toy % toys.size], toys)
    }
  }

  // Each cell can be rubbed out once, and then lose all but one of its toys.
  var hints_left = 3 * toys.size * toys.size
  while next_hint(puzzle, written.grid(toys)) is some(hint) {
    hints_left -= 1
    expect hints_left >= 0
    hint.write_in(edit written, puzzle)
  }

  expect candidates(written.grid(toys)) == for_each_child(child => [puzzle.answer.of(child)].list())
}

test "a wrong note comes before any other hint, even if it's only a crossing-out" {
  puzzle = first_puzzle()
  noted = grid_of(puzzle.toys, "p ? ? ?", "? ? bpr ?", "? ? ? ?")
  expect next_hint(puzzle, noted) == Hint.mistake(Spot { child: :milo, rank: 2 })
}

test "a hint doesn't spell out what its own first finding implies" {
  before = blank_grid(toys_of("bcd")).ada
  expect findings(before, [[:car], [:bear, :duck], [:bear, :duck]])
    == [Finding { rank: 0, kept: [:car], dropped: [:bear, :duck] }]
}
