import codec
import sha256
import ./grid { blank_grid, orders_that_fit }
import ./shelf { all_puzzles, puzzles_per_level }
import ./words

// A plain model of the rules, which shares no code with them.
fn gives_piles(rankings: Rankings, division: Division) -> Bool {
  var lists = copy rankings
  for child in division.turns {
    toy = lists.of(child)[0]
    if not division.piles.of(child).has(toy) { return false }
    for other in Child.all { lists.of(other).retain(left => left != toy) }
  }

  true
}

fn rankings_that_give_the_piles(puzzle: Puzzle) -> List<Rankings> {
  orders = orders_that_fit(blank_grid(puzzle.toys).ada)
  var found = List<Rankings>()
  for ada in orders {
    for milo in orders {
      for zoe in orders {
        rankings = Rankings { ada, milo, zoe }
        for division in puzzle.divisions {
          expect division.comes_from(rankings) == gives_piles(rankings, division)
        }

        if puzzle.divisions.all(division => gives_piles(rankings, division)) {
          found.push(rankings)
        }
      }
    }
  }

  found
}

test "by brute force, a gentle puzzle has one answer" {
  number = each(1..=puzzles_per_level)
  puzzle = set_puzzle(PuzzleId { level: :gentle, number })
  by_piles = rankings_that_give_the_piles(puzzle)
  expect by_piles.filter(rankings => puzzle.remarks.all(remark => remark.is_true_of(rankings)))
    == [puzzle.answer]
}

test "every puzzle on the shelf can be set, and needs each of its few remarks" {
  set_time_limit(120s)
  level = each(Level.all)
  var answers = Set<Rankings>()
  for id in level.puzzles() {
    puzzle = set_puzzle(id)
    answers.add(puzzle.answer)
    expect puzzle.toys.size == level.toy_count

    // Piles follow the order of the toys, which mustn't depend on anyone's tastes.
    expect puzzle.toys == Toy.all.filter(toy => puzzle.toys.has(toy))
    expect puzzle.divisions.map(division => division.scheme) == level.schemes()
    expect puzzle.divisions.all(division => gives_piles(puzzle.answer, division))
    expect 1 <= puzzle.remarks.size <= level.max_remarks

    // Each remark is the only thing that rules out some wrong answer.
    rivals = near_misses(puzzle.answer, puzzle.divisions).filter(rival => {
      puzzle.divisions.all(division => gives_piles(rival, division))
    })

    for remark in puzzle.remarks {
      expect rivals.any(
        rival => puzzle.remarks.filter(other => not other.is_true_of(rival)) == [remark]
      )
    }
  }

  expect answers.size == puzzles_per_level
}

test "a puzzle is refused if it lacks a remark, or has one that the piles establish" {
  puzzle = set_puzzle(PuzzleId { level: :curious, number: 1 })
  (toys, divisions, remarks, answer) =
    (puzzle.toys, puzzle.divisions, puzzle.remarks, puzzle.answer)
  expect Puzzle.checked(toys, divisions, remarks, answer) is not none
  expect Puzzle.checked(toys, divisions, remarks[1..], answer) is none

  // Whoever picks first takes their favorite, so they plainly prefer it to the next child's pick.
  turns = divisions[0].turns
  picks = picking.play(answer, turns)
  obvious = Remark { speaker: turns[0], opinion: :prefers(picks[0], picks[1]) }
  expect Puzzle.checked(toys, divisions, remarks + [obvious], answer) is none
}

test "a puzzle is refused if a day isn't the answer's, or leaves a toy on the rug" {
  puzzle = set_puzzle(PuzzleId { level: :curious, number: 1 })
  (toys, divisions, remarks, answer) =
    (puzzle.toys, puzzle.divisions, puzzle.remarks, puzzle.answer)
  monday = divisions[0]
  expect Puzzle.checked(toys, divisions + [monday], remarks, answer) is not none

  turns = monday.turns[..4].list()
  cut_short = Division { ..monday, turns, piles: divide(toys, answer, turns) }
  padded = Division { ..monday, piles: for_each_child(_ => toys.list()) }
  expect Puzzle.checked(toys, divisions + [each(cut_short, padded)], remarks, answer) is none
}

fn summary(puzzle: Puzzle) -> Text {
  rankings = Child.all.map(child => words.the_toys(puzzle.answer.of(child), "and"))
  turns = puzzle.divisions.flat_map(division => division.turns.map(child => Text(child.name)))
  remarks = puzzle.remarks.map(remark => words.plain(words.say(remark.opinion, puzzle.toys.size)))
  (rankings + turns + remarks).join(" ")
}

// If this fails, people's saved notes and links would no longer match their puzzles.
test "the puzzles on the shelf never change" {
  set_time_limit(120s)
  shelf = all_puzzles().map(id => summary(set_puzzle(id))).join("\n")
  expect codec.hex(sha256.sha256(shelf)).first_bytes(16) == "5dbd0138d71d9be4"
}
