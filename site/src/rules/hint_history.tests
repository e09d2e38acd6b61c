// The digests here were taken before the notes could hold comparisons.
import codec
import random
import sha256
import ./cast { Child }
import ./hint { next_hint }
import ./hint_words { conclusion, nudge, reasons }
import ./notes { Notes, Spot }
import ./puzzle { Puzzle }
import ./setter { set_puzzle }
import ./shelf { Level }
import ./words { spot_name }

// Crosses out about this share of each cell's toys, whether they're right or wrong.
fn scribbled(puzzle: Puzzle, percent: Int, seed: u64) -> Notes {
  var written = Notes.blank(puzzle.toys.size), rng = random.new(seed)
  for child in Child.all {
    for rank in 0..puzzle.toys.size {
      for toy in puzzle.toys {
        if rng.below(100) < percent { written.toggle(Spot { child, rank }, toy, puzzle.toys) }
      }
    }
  }

  written
}

// All that the hints say on the way to the finish.
fn transcript(puzzle: Puzzle, start: Notes) -> Text {
  toys = puzzle.toys
  var written = copy start, lines = List<Text>()
  while next_hint(puzzle, written) is some(hint) {
    if hint is :wrong_cell(spot) { lines.push(spot_name(spot)) }
    if hint is :step(step) {
      lines.push(nudge(step, puzzle))
      lines.append(reasons(step, toys))
      lines.append(step.findings.map(finding => conclusion(finding, step.child, toys.size)))
    }

    hint.write_in(edit written, puzzle)
  }

  lines.join("\n")
}

// Every other puzzle starts from a blank grid.
fn digest(level: Level) -> Text {
  told = level.puzzles().map(id => {
    puzzle = set_puzzle(id)
    transcript(puzzle, scribbled(puzzle, id.number % 2 * 25, u64(id.number)))
  })

  codec.hex(sha256.sha256(told.join("\n"))).first_bytes(16)
}

test "without comparisons, the hints are as they always were" {
  set_time_limit(120s)
  (level, expected) = each(
    (Level.gentle, "9953d4de12d1b782"),
    (:curious, "661faefb54336142"),
    (:tricky, "45c86b882d9b6a04"),
    (:fiendish, "cda0b05ef71b15f2"),
  )

  expect digest(level) == expected
}
