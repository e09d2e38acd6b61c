// Finds the clue that tells a player the most, and what they could work out from it.
import ./cast { Child, is_asked }
import ./clue { Clue }
import ./deduction { is_possible, narrow }
import ./finding { Finding, each_rules_out, findings, keeps, sharpest_change, tells_more }
import ./grid {
  Candidates, Column, Grid, all_fit, are_all_in, are_among, are_tight, fits, has_only, is_narrowing,
  narrowed_grid,
}
import ./notes { Notes }
import ./picking { Rankings }
import ./puzzle { Puzzle }

// The findings follow from the clue and `right_notes`, so those are all that its reasons may use.
pub data Step { clue: Clue, child: Child, findings: List<Finding>, right_notes: Notes }

pub fn next_step(puzzle: Puzzle, right_notes: Notes, about: Child?) -> Step? {
  proved require right_notes.has_ranks(puzzle.toys.size),
    right_notes.fit_all(puzzle.answer, puzzle.toys)

  spec cells = right_notes.grid(puzzle.toys)
  claim if result is some(step) {
    puzzle.clues().has(step.clue) and step.clue.tells_of(step.child) and every guess: Rankings {
      if right_notes.fit_all(guess, puzzle.toys) and step.clue.is_true_of(guess) {
        keeps(step.findings, guess.of(step.child))
      }
    }
  }

  claim if result is some(step) {
    is_asked(step.child, about) and step.right_notes == right_notes
  }

  claim if result is none and about is none {
    every guess: Rankings {
      right_notes.fit_all(guess, puzzle.toys) == (guess == puzzle.answer)
    }
  }

  claim if result is none and about is some(child) {
    spec left = narrowed_grid(cells, right_notes.rankings(puzzle.toys))
    every clue in puzzle.clues() { adds_nothing(clue, child, left) }
  }

  claim if result is some(step) { tells_more(step.findings, cells.of(step.child)) }
  claim if result is some(step) {
    each_rules_out(step.findings, right_notes.rankings(puzzle.toys).of(step.child))
  }

  claim if result is some(step) { keeps(step.findings, puzzle.answer.of(step.child)) }

  fitting = right_notes.rankings(puzzle.toys)
  prove are_all_in(fitting, cells)
  prove every guess: Rankings {
    are_among(guess, fitting) == right_notes.fit_all(guess, puzzle.toys)
  }

  known = narrowed_grid(right_notes.grid(puzzle.toys), fitting)
  prove every clue in puzzle.clues() { clue.is_true_of(puzzle.answer) }

  prove has_only(known, puzzle.toys)
  lead = try best_lead(puzzle.clues(), known, fitting, about)
  found = findings(known.of(lead.child), lead.column, fitting.of(lead.child))

  // Narrowing only crossed toys out, so what's news to `known` is news to the cells too.
  prove tells_more(found, cells.of(lead.child)) by {
    prove tells_more(found, known.of(lead.child))
    prove is_narrowing(known.of(lead.child), cells.of(lead.child))
  }

  Step { clue: lead.clue, child: lead.child, findings: found, right_notes }
}

// What one clue leaves of one child's column.
data Lead { clue: Clue, child: Child, column: Column }

// The best is the one that comes nearest to settling a cell.
fn best_lead(clues: [Clue], known: Grid, fitting: Candidates, about: Child?) -> Lead? {
  proved require are_all_in(fitting, known)
  claim if result is some(lead) {
    clues.has(lead.clue) and is_asked(lead.child, about) and follows(lead, known, fitting)
  }

  claim every truth: Rankings {
    if result is none
        and all_fit(truth, known)
        and clues.all(clue => clue.is_true_of(truth))
        and are_tight(known) {
      every child: Child {
        if is_asked(child, about) {
          every clue in clues { adds_nothing(clue, child, known) }
        }
      }
    }
  }

  leads = clues.flat_map(clue => leads_from(clue, known, fitting, about))
  leads[try leads.find_min_by(lead => fewest_left(known.of(lead.child), lead.column))]
}

fn leads_from(clue: Clue, known: Grid, fitting: Candidates, about: Child?) -> List<Lead> {
  proved require are_all_in(fitting, known)
  claim every lead in result {
    lead.clue == clue and is_asked(lead.child, about) and follows(lead, known, fitting)
  }

  claim every truth: Rankings {
    if result.is_empty() and all_fit(truth, known) and clue.is_true_of(truth) and are_tight(known) {
      every child: Child {
        if is_asked(child, about) { adds_nothing(clue, child, known) }
      }
    }
  }

  after = narrow(known, fitting, clue)
  changed = Child.all.filter(child => is_asked(child, about) and after.of(child) != known.of(child))
  changed.map(child => Lead { clue, child, column: after.of(child) })
}

fn fewest_left(before: Column, after: Column) -> Int {
  after[sharpest_change(before, after) else panic("a lead changes something")].size
}

// Whether a lead crosses something out, and only what its own clue rules out.
spec fn follows(lead: Lead, known: Grid, fitting: Candidates) -> Bool {
  lead.clue.tells_of(lead.child)
    and lead.column != known.of(lead.child)
    and is_narrowing(lead.column, known.of(lead.child))
    and every guess: Rankings {
      if are_among(guess, fitting) and lead.clue.is_true_of(guess) {
        fits(guess.of(lead.child), lead.column)
      }
    }
}

// Whether this clue, taken with the grid, rules no toy out of the child's column.
pub spec fn adds_nothing(clue: Clue, child: Child, known: Grid) -> Bool {
  every rank, toys in known.of(child) {
    every toy in toys { is_possible(toy, child, rank, known, clue) }
  }
}
