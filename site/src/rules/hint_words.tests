import ./details { Detail }
import ./grid { blank_grid, candidates }
import ./helpers { four_toy_day, notes_of, toys_named, toys_of }
import ./hint { next_hint }
import ./notes { Notes }
import ./setter { set_puzzle }
import ./shelf { Level, PuzzleId }

test "a conclusion names what's kept or what's dropped, whichever is shorter" {
  expect conclusion(Finding { rank: 0, kept: toys_of("bc"), dropped: toys_of("d") }, :zoe, 6)
    == "Zoe's favorite is the bear or car."
  expect conclusion(Finding { rank: 5, kept: toys_of("bcdf"), dropped: toys_of("kp") }, :zoe, 6)
    == "Zoe's least favorite isn't the kite or plane."
}

test "a toy is said to be passed over only if it is in every possible play" {
  // The day leaves two plays: bear, car, duck, frog, and frog, car, duck, bear.
  fitting = candidates(blank_grid(toys_of("bcdf")))
  expect tell_turns(four_toy_day(), :ada, [], toys_of("bcdf"), fitting)
    == ["With every toy to choose from, Ada must have taken the bear or frog."]
  expect tell_turns(four_toy_day(), :milo, [], toys_of("bcdf"), fitting)
    == ["With three toys to choose from, Milo must have taken the car, over the duck."]
}

// The reasons and the conclusions of the hint that these notes get.
fn explanation(puzzle: Puzzle, noted: Notes) -> (List<Text>, Text) {
  some(:step(step)) = next_hint(puzzle, noted) else panic("the notes are wrong, or finished")
  conclusions = step.findings.map(finding => conclusion(finding, step.child, puzzle.toys.size))
  (reasons(step, puzzle.toys), conclusions.join(" "))
}

// The hint that comes after `nth` - 1 have been written in, from a blank grid.
fn nth_explanation(level: Level, number: Int, nth: Int) -> (List<Text>, Text) {
  puzzle = set_puzzle(PuzzleId { level, number })
  var written = Notes.blank(puzzle.toys.size)
  for _ in 1..nth {
    hint = next_hint(puzzle, written) else panic("the hints ran out")
    hint.write_in(edit written, puzzle)
  }

  explanation(puzzle, written)
}

test "Curious 8's 4th hint says what Milo took the car over" {
  (told, concluded) = nth_explanation(:curious, 8, 4)
  expect told == [
    "With every toy to choose from, Milo must have taken the plane.",
    "With two toys to choose from, Milo must have taken the car.",
    "The bear or train was also on offer.",
  ]

  expect concluded
    == "Milo's favorite is the plane. Milo's 2nd favorite is the car or frog. "
      + "Milo's least favorite is the bear or frog."
}

test "Tricky 15's 3rd hint says what Zoe took the robot over" {
  (told, concluded) = nth_explanation(:tricky, 15, 3)
  expect told[1..] == [
    "With two toys to choose from, Zoe must have taken the robot.",
    "The car or train was also on offer.",
  ]

  expect concluded == "Zoe's favorite is the kite. Zoe's 5th favorite is the car or train."
}

test "Tricky 3's 5th hint says what was on offer when Zoe took the bear" {
  (told, concluded) = nth_explanation(:tricky, 3, 5)
  expect told == [
    "With four toys to choose from, Zoe must have taken the train, over the bear.",
    "With three toys to choose from, Zoe must have taken the bear.",
    "The plane or robot was also on offer.",
  ]

  expect concluded == "Zoe's 4th favorite is the plane."
}

test "Gentle 1's 6th hint needs only its one sentence" {
  (told, concluded) = nth_explanation(:gentle, 1, 6)
  expect told
    == ["With three toys to choose from, Milo must have taken the bear, over the kite and robot."]
  expect concluded == "Milo's 2nd favorite is the bear."
}

test "where what was on offer depends on what was taken, a hint pairs the two" {
  (told, concluded) = nth_explanation(:fiendish, 9, 5)
  expect told[1..] == [
    "With three toys to choose from, Zoe must have taken the plane or robot.",
    "At some point, Zoe must have taken the robot over the plane, or the robot over the ship.",
  ]

  expect concluded == "Zoe's 5th favorite is the car or frog. Zoe's 4th favorite isn't the robot."
}

test "each further sentence about a turn follows that turn's own" {
  puzzle = set_puzzle(PuzzleId { level: :fiendish, number: 3 })
  noted = notes_of(
    puzzle.toys,
    "? bcpt st bkpt ps bkp crs",
    "bkt ks bkprs cpst bcps r bks",
    "bckps bckprs bcpst bck crs c t",
  )

  expect explanation(puzzle, noted).0 == [
    "With five toys to choose from, Ada must have taken the car or kite, over the robot.",
    "The bear or ship was also on offer.",
    "The bear or train was also on offer.",
    "With two toys to choose from, Ada must have taken the car or kite, over the robot.",
    "At some point, Ada must have taken the car over the plane, or the kite over the car.",
  ]
}

test "the search for the briefest details counts their words rightly" {
  left = toys_of("bcdf")[..each(2..=4)].list()
  pairs = left[1..].map(toy => (Toy.bear, toy))
  expect tell_offer(left).words().list().size == Detail.on_offer(1, left).word_count()
  expect tell_pairs(pairs, :zoe).words().list().size == Detail.taken_over(pairs).word_count()
}

// What follows reads a hint's sentences as a player would, and shares no code with their writer.

fn expect_true_turns(told: [Text], puzzle: Puzzle, division: Division, child: Child) {
  offers = ["two toys", "three toys", "four toys", "five toys", "six toys"]
  var left = copy puzzle.toys, read = 0
  for picker in division.turns {
    pick = puzzle.answer.of(picker).filter(toy => left.has(toy))[0]
    offer = if left == puzzle.toys { "every toy" } else { offers.get(left.size - 2) else "" }
    left.retain(toy => toy != pick)
    if picker != child or left.is_empty() { continue }

    rest = told[read].strip_prefix("With {offer} to choose from, {child.label} must have taken ")
    (taken, passed) = (rest else panic("a line starts wrongly: {told[read]}")).cut_text(", over ")
    expect toys_named(taken).has(pick) and not taken.contains(" and ")
    expect toys_named(taken).all(toy => division.piles.of(child).has(toy))
    expect toys_named(passed else "").all(toy => left.has(toy))
    read += 1
  }

  expect told.size == read
}

fn expect_true_conclusion(told: Str, child: Child, ranking: [Toy], rank: Int) {
  names = [
    "favorite", "2nd favorite", "3rd favorite", "4th favorite", "5th favorite", "6th favorite",
  ]
  name = if rank == ranking.size - 1 { "least favorite" } else { names[rank] }
  rest =
    told.strip_prefix("{child.label}'s {name} ") else panic("a conclusion starts wrongly: {told}")
  expect rest.starts_with("is the ") or rest.starts_with("isn't the ")
  expect toys_named(rest).has(ranking[rank]) == rest.starts_with("is the ")
}

test "all that the hints say, on the way through every puzzle, really happened" {
  set_time_limit(120s)
  days = ["Monday", "Tuesday", "Wednesday", "Thursday", "Friday", "Saturday"]
  for id in each(Level.all).puzzles() {
    puzzle = set_puzzle(id)
    toys = puzzle.toys
    var written = Notes.blank(toys.size)
    while next_hint(puzzle, written) is some(hint) {
      :step(step) = hint else panic("a hint led to a wrong note")
      name = step.child.label
      told = reasons(step, toys)
      match step.clue {
        :division(division) => {
          day = days.find_where(
            day => nudge(step, puzzle) == "Look at {day}, and think about {name}."
          )
          expect puzzle.divisions[day else panic("a nudge names no day")] == division
          expect told.size > 0

          // The other sentences are read in hint_reading.tests.
          turns = told.filter(line => line.starts_with("With "))
          expect_true_turns(turns, puzzle, division, step.child)
        }
        :remark(remark) => {
          expect nudge(step, puzzle) == "Look at what {remark.speaker.label} said."
          expect told == [
            "{remark.speaker.label} said, “{words.plain(words.say(remark.opinion, toys.size))}”",
          ]
        }
      }

      for finding in step.findings {
        said = conclusion(finding, step.child, toys.size)
        expect_true_conclusion(said, step.child, puzzle.answer.of(step.child), finding.rank)
      }

      hint.write_in(edit written, puzzle)
    }
  }
}
