// What's proved of a hint and the player's notes together.
part of hint

// A claim can't call what edits its argument.
fn written_in(hint: Hint, notes: Notes, puzzle: Puzzle) -> Notes {
  var after = copy notes
  hint.write_in(edit after, puzzle)
  after
}

// A cell has two notes, its toy and the crossings-out under it, and either may be wrong.
pub proof fn rubbing_out_loses_no_right_note(
  puzzle: Puzzle,
  notes: Notes,
  about: Child?,
  spot: Spot,
) {
  require notes.has_ranks(puzzle.toys.size)
  require next_hint(puzzle, notes, about: about) == some(:wrong_cell(spot))

  require written_in(:wrong_cell(spot), notes, puzzle) returns _

  spec after = written_in(:wrong_cell(spot), notes, puzzle)
  claim after.at(spot).allows(puzzle.answer.of(spot.child)[spot.rank])
  claim every child: Child {
    every rank, right in puzzle.answer.of(child) {
      spec was = notes.cells.of(child)[rank]
      spec now = after.cells.of(child)[rank]
      (was.placed != right or now.placed == right)
        and (was.crossed.has(right) or now.crossed == was.crossed)
    }
  }
}

// From the player's notes, through the hint, and back to their notes.
pub proof fn writing_a_step_in_is_progress(
  puzzle: Puzzle,
  notes: Notes,
  about: Child?,
  step: Step,
) {
  require notes.has_ranks(puzzle.toys.size)
  require next_hint(puzzle, notes, about: about) == some(:step(step))

  require written_in(:step(step), notes, puzzle) returns _

  spec before = notes.grid(puzzle.toys)
  spec written = written_in(:step(step), notes, puzzle)
  spec after = written.grid(puzzle.toys)

  // It crosses something out, and loses nothing that the player had worked out.
  claim is_within(after, before) and not is_within(before, after)

  // It crosses out only what the clue rules out, and so never the answer.
  claim every guess: Rankings {
    if notes.fit_all(guess, puzzle.toys) and step.clue.is_true_of(guess) {
      written.fit_all(guess, puzzle.toys)
    }
  }

  claim written.fit_one(step.child, puzzle.answer.of(step.child), puzzle.toys)
  claim if about is none { written.fit_all(puzzle.answer, puzzle.toys) }

  spec truth = puzzle.answer.of(step.child)
  the_grid_says_what_the_cells_say(notes, puzzle.toys, step.child, truth)
  findings_narrow_the_grid(step.findings, step.child, notes, written, puzzle.toys)
}

// A tick says that the notes already agree with a clue, so a hint has nothing to find there.
pub proof fn no_hint_points_at_a_ticked_clue(
  puzzle: Puzzle,
  notes: Notes,
  about: Child?,
  step: Step,
) {
  require notes.has_ranks(puzzle.toys.size),
    next_hint(puzzle, notes, about: about) == some(:step(step))
  require notes.rankings(puzzle.toys) returns _

  spec fitting = notes.rankings(puzzle.toys)
  claim if step.clue is :remark(remark) { judge_remark(remark, fitting) != :agrees }

  // Only a hint about one child can be a step while no ranking fits the notes on another.
  spec all_have_one = every child: Child { fitting.of(child).size > 0 }
  claim if about is none { all_have_one }
  claim if step.clue is :division(division) and all_have_one {
    judge_division(division, fitting) != :agrees
  }

  prove if about is none { are_among(puzzle.answer, fitting) }
  spec rival = fitting.of(step.child).first_where(ranking => not keeps(step.findings, ranking))
  a_ranking_is_ruled_out(step.findings, fitting.of(step.child))
  if rival is some(ranking) {
    if all_have_one {
      spec firsts = Rankings { ada: fitting.ada[0], milo: fitting.milo[0], zoe: fitting.zoe[0] }
      spec guess = with_ranking(firsts, step.child, ranking)
      prove are_among(guess, fitting)
      prove not step.clue.is_true_of(guess)
    }

    spec other = with_ranking(puzzle.answer, step.child, ranking)
    a_ranking_fits_the_right_notes(puzzle, notes, step.child, ranking)
    prove not step.clue.is_true_of(other)
  }
}

proof fn a_ranking_is_ruled_out(found: [Finding], rankings: [Ranking]) {
  require each_rules_out(found, rankings), found.size > 0
  claim any ranking in rankings { not keeps(found, ranking) }
}

// The answer fits the right notes, and so does every guess that fits the player's.
proof fn the_right_notes_lose_no_guess(puzzle: Puzzle, notes: Notes) {
  require notes.has_ranks(puzzle.toys.size), notes.only_right(puzzle.answer) returns _

  spec right = notes.only_right(puzzle.answer)
  claim right.fit_all(puzzle.answer, puzzle.toys)
  claim every guess: Rankings {
    if notes.fit_all(guess, puzzle.toys) { right.fit_all(guess, puzzle.toys) }
  }

  what_the_right_notes_leave(notes, puzzle.answer, puzzle.toys, :ada)
  what_the_right_notes_leave(notes, puzzle.answer, puzzle.toys, :milo)
  what_the_right_notes_leave(notes, puzzle.answer, puzzle.toys, :zoe)
}

// With the others' true rankings, one that fits a child's notes fits all the notes that are right.
proof fn a_ranking_fits_the_right_notes(
  puzzle: Puzzle,
  notes: Notes,
  child: Child,
  ranking: Ranking,
) {
  require notes.has_ranks(puzzle.toys.size), notes.rankings(puzzle.toys).of(child).has(ranking)
  require notes.only_right(puzzle.answer) returns _

  spec right = notes.only_right(puzzle.answer)
  spec guess = with_ranking(puzzle.answer, child, ranking)
  claim right.fit_all(guess, puzzle.toys)

  prove every whose: Child { right.fit_one(whose, guess.of(whose), puzzle.toys) } by {
    what_the_right_notes_leave(notes, puzzle.answer, puzzle.toys, whose)
  }
}

proof fn the_same_notes_rule_out_the_same(
  found: [Finding],
  one: Notes,
  other: Notes,
  child: Child,
  toys: [Toy],
) {
  require one.grid(toys).of(child) == other.grid(toys).of(child)
  require one.comparisons.of(child) == other.comparisons.of(child)
  require each_rules_out(found, one.rankings(toys).of(child))
  claim if other.rankings(toys) returns fitting { each_rules_out(found, fitting.of(child)) }
}

proof fn findings_narrow_the_grid(
  found: [Finding],
  child: Child,
  notes: Notes,
  written: Notes,
  toys: [Toy],
) {
  require are_written(found, child, notes, written, toys),
    tells_more(found, notes.grid(toys).of(child))

  spec before = notes.grid(toys)
  spec after = written.grid(toys)
  claim is_within(after, before)
  claim not is_within(before, after)
  claim every guess: Rankings {
    if all_fit(guess, before) and keeps(found, guess.of(child)) { all_fit(guess, after) }
  }

  claim every ranking: Ranking {
    if fits(ranking, before.of(child)) and keeps(found, ranking) { fits(ranking, after.of(child)) }
  }

  prove every finding in found {
    every toy: Toy {
      after.of(child)[finding.rank].has(toy) == finding.kept.has(toy)
    }
  }

  prove every other: Child {
    after.of(other).size == before.of(other).size and every rank in 0..before.of(other).size {
      (other == child and any finding in found { finding.rank == rank }) or every toy: Toy {
        after.of(other)[rank].has(toy) == before.of(other)[rank].has(toy)
      }
    }
  }

  prove every other: Child {
    every rank, allowed in after.of(other) {
      every toy in allowed { before.of(other)[rank].has(toy) }
    }
  } by {
    if other == child and found.first_where(it => it.rank == rank) is some(finding) {
      prove finding.kept.has(toy)
    }
  }

  prove any toy in before.of(child)[found[0].rank] { not after.of(child)[found[0].rank].has(toy) }
  prove every guess: Rankings {
    if all_fit(guess, before) and keeps(found, guess.of(child)) { all_fit(guess, after) }
  } by {
    prove every other: Child { fits(guess.of(other), after.of(other)) } by {
      prove fits(guess.of(other), before.of(other))
    }
  }
}
