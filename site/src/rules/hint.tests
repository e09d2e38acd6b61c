import ./cast { for_each_child }
import ./helpers { comparisons_of, notes_of, write_comparisons }
import ./setter { set_puzzle }
import ./shelf { Level, PuzzleId }
import ./words

fn first_puzzle() -> Puzzle { set_puzzle(PuzzleId { level: :gentle, number: 1 }) }

test "hints alone solve every puzzle" {
  set_time_limit(120s)
  for id in each(Level.all).puzzles() {
    puzzle = set_puzzle(id)
    var written = Notes.blank(puzzle.toys.size)
    while next_hint(puzzle, written) is some(hint) {
      :step(step) = hint else panic("a hint led to a wrong note")
      expect 1 <= step.findings.size <= 3 and step.findings.all(finding => finding.dropped.size > 0)
      hint.write_in(edit written, puzzle)
    }

    expect puzzle.is_solved_by(written.rankings(puzzle.toys))
  }
}

// A mark's ranks and toys wrap round, to suit a puzzle of any size.
type Scribble = place(Child, u8, u8) | toggle(Child, u8, u8) | compare(Child, u8, u8)
type Scribbles = List<Scribble> where it.size <= 20

test "hints solve a puzzle from any marks, right or wrong" (id: PuzzleId, scribbles: Scribbles) {
  set_time_limit(120s)
  puzzle = set_puzzle(id)
  toys = puzzle.toys
  var written = Notes.blank(toys.size)
  for scribble in scribbles {
    (:place(child, first, second)
      | :toggle(child, first, second)
      | :compare(child, first, second)) = scribble
    (rank, toy) = (first % toys.size, toys[second % toys.size])
    match scribble {
      :place(..) => written.place(Spot { child, rank }, toy)
      :toggle(..) => written.toggle(Spot { child, rank }, toy, toys)
      :compare(..) => if toys[rank] != toy { written.compare(child, toys[rank], [toy]) }
    }
  }

  // Each note can be rubbed out once, and then each cell can lose all but one of its toys.
  var hints_left =
    3 * toys.size * toys.size + Child.all.sum(child => written.comparisons.of(child).all.size)
  while next_hint(puzzle, written) is some(hint) {
    hints_left -= 1
    expect hints_left >= 0
    hint.write_in(edit written, puzzle)
  }

  expect written.rankings(toys) == for_each_child(child => [puzzle.answer.of(child)].list())
}

test "a wrong note comes before any other hint, even if it's only a crossing-out" {
  puzzle = first_puzzle()
  noted = notes_of(puzzle.toys, "p ? ? ?", "? ? bpr ?", "? ? ? ?")
  expect next_hint(puzzle, noted) == Hint.wrong_cell(Spot { child: :milo, rank: 2 })
}

test "wrong cells come first, and then each child's wrong comparisons in alphabetical order" {
  puzzle = first_puzzle()
  var written = notes_of(puzzle.toys, "? ? ? ?", "? ? ? ?", "? ? ? b")
  write_comparisons(edit written, :zoe, "bear > plane")
  write_comparisons(
    edit written,
    :milo,
    "robot > plane kite, bear > kite, kite > bear, bear > robot",
  )
  write_comparisons(edit written, :ada, "robot > bear kite")
  var named = List<Text>()
  while next_hint(puzzle, written) is some(hint) {
    named.push(match hint {
      :wrong_cell(spot) => words.spot_name(spot)
      :wrong_comparison(child, it) => "{child.name}: {it.better.name} > {it.worse.name}"
      :step(_) => break
    })

    hint.write_in(edit written, puzzle)
  }

  expect named == [
    "Zoe's 4th",
    "ada: robot > kite",
    "milo: kite > bear",
    "milo: robot > kite",
    "milo: robot > plane",
    "zoe: bear > plane",
  ]
  expect Child.all.map(child => comparisons_of(written, child))
    == ["robot > bear", "bear > robot", ""]
}
