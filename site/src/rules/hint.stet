// Finds the next thing that a player could work out, from one clue and the notes that they have.
import ./cast { Child, Toy }
import ./clue { Clue }
import ./comparison { Comparison }
import ./deduction { is_possible, narrow_among, with_ranking }
import ./grid {
  Candidates, Column, Grid, all_fit, are_all_in, are_among, are_tight, fits, has_only, is_narrowing,
  is_within, narrowed_grid, narrowed_to,
}
import ./notes { Notes, Spot, the_grid_says_what_the_marks_say, what_is_left_without_mistakes }
import ./picking { Ranking, Rankings, is_ranking_of }
import ./puzzle { Puzzle }
import ./verdict { judge_division, judge_remark }

part hint_proofs

// More than this would be hard to follow, and the rest can wait for another hint.
const max_findings = 3

// A rank has to hold one of `kept`. The clue has just ruled out `dropped`.
pub data Finding { rank: Size, kept: List<Toy>, dropped: List<Toy> }

pub data Step { clue: Clue, child: Child, findings: List<Finding> }

pub type Hint = mistake(Spot) | wrong_comparison(Child, Comparison) | step(Step)

// Whose column a hint is about.
pub fn Hint.child(self) -> Child {
  match self {
    :mistake(spot) => spot.child
    :wrong_comparison(child, _) => child
    :step(step) => step.child
  }
}

// The cells that a hint is about.
pub fn Hint.spots(self) -> List<Spot> {
  claim every spot: Spot {
    result.has(spot) == match self {
      :mistake(wrong) => spot == wrong
      :wrong_comparison(..) => false
      :step(step) => spot.child == step.child
        and any finding in step.findings { finding.rank == spot.rank }
    }
  }

  match self {
    :mistake(spot) => [spot]
    :wrong_comparison(..) => []
    :step(step) => step.findings.map(finding => Spot { child: step.child, rank: finding.rank })
  }
}

pub fn Hint.write_in(self, edit notes: Notes, puzzle: Puzzle) {
  // Whatever the hint, the other children's columns stay as they are.
  claim every other: Child {
    other == @child()
      or (notes.cells.of(other) == (old notes).cells.of(other)
        and notes.comparisons.of(other) == (old notes).comparisons.of(other))
  }

  // A wrong toy is lifted, the crossings-out under it stay if they're right, and no other cell is
  // touched.
  claim if self is :mistake(spot) {
    spec was = (old notes).at(spot)
    spec right = puzzle.answer.of(spot.child)[spot.rank]
    notes.at(spot).placed is none
      and (if was.placed is none or was.crossed.has(right) {
        notes.at(spot).crossed.is_empty()
      } else {
        notes.at(spot).crossed == was.crossed
      })
      and notes.differ_only_at(old notes, spot, none)
  }

  // A wrong comparison goes alone, and no other hint touches any.
  claim if self is :wrong_comparison(child, gone) {
    notes.differ_only_in_comparisons(old notes, child) and every it: Comparison {
      notes.comparisons.of(child).all.has(it)
        == ((old notes).comparisons.of(child).all.has(it) and it != gone)
    }
  } else {
    notes.comparisons == (old notes).comparisons
  }

  // A step's cells are left with just what it keeps, unless it contradicts the notes or itself.
  claim every truth: Ranking {
    if self is :step(step) and is_in_keeping(step, old notes, truth, puzzle.toys) {
      are_written(step.findings, step.child, old notes, notes, puzzle.toys)
    }
  }

  match self {
    :mistake(spot) => {
      // Wrong crossings-out go together, since letting only one toy back in would give it away.
      right = puzzle.answer.of(spot.child)[spot.rank]
      notes.erase(spot)
      if notes.at(spot).crossed.has(right) { notes.erase(spot) }
    }
    :wrong_comparison(child, gone) => notes.rub_out(child, gone)
    :step(step) => for at, finding in step.findings {
      invariant every truth: Ranking {
        if is_in_keeping(step, old notes, truth, puzzle.toys) {
          notes.agree_with(step.child, truth)
            and are_written(step.findings[..at], step.child, old notes, notes, puzzle.toys)
        }
      }

      notes.keep_only(Spot { child: step.child, rank: finding.rank }, finding.kept, puzzle.toys)
    }
  }
}

spec fn is_in_keeping(step: Step, notes: Notes, truth: [Toy], toys: [Toy]) -> Bool {
  is_ranking_of(truth, toys)
    and notes.agree_with(step.child, truth)
    and keeps(step.findings, truth)
    and agree(step.findings)
}

// Whether each finding's cell allows just the toys that it keeps, and all other cells are
// unchanged.
spec fn are_written(
  found: [Finding],
  child: Child,
  before: Notes,
  after: Notes,
  toys: [Toy],
) -> Bool {
  (every other: Child {
    after.cells.of(other).size == before.cells.of(other).size
      and every rank, cell in before.cells.of(other) {
        after.cells.of(other)[rank] == cell
          or (other == child and any finding in found { finding.rank == rank })
      }
  })
    and every finding in found {
      finding.rank < after.cells.of(child).size and every toy in toys {
        after.cells.of(child)[finding.rank].allows(toy) == finding.kept.has(toy)
      }
    }
}

// It's none once the notes leave only the answer, or if no clue adds to the column of the child
// that it has to be `about`.
pub fn next_hint(puzzle: Puzzle, notes: Notes, about: Child? = none) -> Hint? {
  require notes.has_ranks(puzzle.toys.size)

  spec cells = notes.grid(puzzle.toys)
  spec trusted = notes.without_mistakes(puzzle.answer)

  claim if result is some(hint) and about is some(child) { hint.child() == child }

  // A note is called a mistake only if it is one.
  claim if result is some(:mistake(spot)) {
    spot.rank < puzzle.toys.size
      and not cells.of(spot.child)[spot.rank].has(puzzle.answer.of(spot.child)[spot.rank])
  }

  claim if result is some(:wrong_comparison(child, it)) {
    is_first_wrong(child, it, puzzle, notes, about)
  }

  // Wrong cells come first, and there's no step while a note of either kind is wrong on a child who
  // was asked about.
  claim (result is some(:mistake(_))) == any child: Child {
    is_asked(child, about) and not fits(puzzle.answer.of(child), cells.of(child))
  }

  claim (result is some(:mistake(_) | :wrong_comparison(..))) == any child: Child {
    is_asked(child, about) and not notes.admit_for(child, puzzle.answer.of(child), puzzle.toys)
  }

  // A step points at one of the puzzle's clues, and follows from that and the right notes alone.
  claim if result is some(:step(step)) {
    puzzle.clues().has(step.clue) and step.clue.tells_of(step.child) and every guess: Rankings {
      if (notes.admit(guess, puzzle.toys) or trusted.admit(guess, puzzle.toys))
          and step.clue.is_true_of(guess) {
        keeps(step.findings, guess.of(step.child))
      }
    }
  }

  // There's a hint to give, from any notes at all, until they leave only the answer.
  claim if result is none and about is none {
    every guess: Rankings { notes.admit(guess, puzzle.toys) == (guess == puzzle.answer) }
  }

  // There's none about a child only if each clue leaves every toy that their column could hold.
  claim if result is none and about is some(child) {
    spec known = narrowed_grid(trusted.grid(puzzle.toys), trusted.rankings(puzzle.toys))
    every clue in puzzle.clues() { adds_nothing(clue, child, known) }
  }

  // It always has something new to say, and each conclusion rules out a ranking that still fits.
  claim if result is some(:step(step)) { tells_more(step.findings, cells.of(step.child)) }
  claim if result is some(:step(step)) and notes.rankings(puzzle.toys) returns fitting {
    each_rules_out(step.findings, fitting.of(step.child))
  }

  // Following a hint never rules out the answer.
  claim if result is some(:step(step)) { keeps(step.findings, puzzle.answer.of(step.child)) }

  if first_mistake(puzzle, notes.grid(puzzle.toys), about) is some(spot) { return :mistake(spot) }
  if first_wrong_comparison(puzzle, notes, about) is some((child, wrong)) {
    return :wrong_comparison(child, wrong)
  }

  // The notes on a child who wasn't asked about may still be wrong.
  right = notes.without_mistakes(puzzle.answer)
  open = right.rankings(puzzle.toys)
  prove are_all_in(open, right.grid(puzzle.toys))
  prove every guess: Rankings { are_among(guess, open) == right.admit(guess, puzzle.toys) }

  // The answer fits the right notes, and a child who was asked about has lost none of theirs.
  proof what_is_left_without_mistakes(notes, puzzle.answer, puzzle.toys, :ada)
  proof what_is_left_without_mistakes(notes, puzzle.answer, puzzle.toys, :milo)
  proof what_is_left_without_mistakes(notes, puzzle.answer, puzzle.toys, :zoe)
  prove every guess: Rankings {
    if notes.admit(guess, puzzle.toys) { right.admit(guess, puzzle.toys) }
  }

  step = try next_step(puzzle, right.grid(puzzle.toys), open, about)
  proof the_same_notes_rule_out_the_same(step.findings, right, notes, step.child, puzzle.toys)
  :step(step)
}

// To ask about nobody in particular is to ask about all three.
fn is_asked(child: Child, about: Child?) -> Bool { about is none or about == child }

// `open` has the rankings that fit the notes, which are all right, and `noted` their cells.
fn next_step(puzzle: Puzzle, noted: Grid, open: Candidates, about: Child?) -> Step? {
  proved require has_only(noted, puzzle.toys),
    are_all_in(open, noted),
    are_among(puzzle.answer, open)
  claim if result is some(step) {
    puzzle.clues().has(step.clue) and step.clue.tells_of(step.child) and every guess: Rankings {
      if are_among(guess, open) and step.clue.is_true_of(guess) {
        keeps(step.findings, guess.of(step.child))
      }
    }
  }

  claim if result is some(step) { is_asked(step.child, about) }
  claim if result is none and about is none {
    every guess: Rankings { are_among(guess, open) == (guess == puzzle.answer) }
  }

  claim if result is none and about is some(child) {
    every clue in puzzle.clues() { adds_nothing(clue, child, narrowed_grid(noted, open)) }
  }

  claim if result is some(step) { tells_more(step.findings, noted.of(step.child)) }
  claim if result is some(step) { each_rules_out(step.findings, open.of(step.child)) }
  claim if result is some(step) { keeps(step.findings, puzzle.answer.of(step.child)) }

  known = narrowed_grid(noted, open)
  prove every clue in puzzle.clues() { clue.is_true_of(puzzle.answer) }

  prove has_only(known, puzzle.toys)
  lead = try best_lead(puzzle.clues(), known, open, about)
  found = findings(known.of(lead.child), lead.column, open.of(lead.child))

  // Narrowing only crossed toys out, so what's news to `known` is news to the cells too.
  prove tells_more(found, noted.of(lead.child)) by {
    prove tells_more(found, known.of(lead.child))
    prove is_narrowing(known.of(lead.child), noted.of(lead.child))
  }

  Step { clue: lead.clue, child: lead.child, findings: found }
}

// Whether this is one of the player's comparisons, and wrong, and no wrong one comes before it.
spec fn is_first_wrong(
  child: Child,
  it: Comparison,
  puzzle: Puzzle,
  notes: Notes,
  about: Child?,
) -> Bool {
  notes.comparisons.of(child).all.has(it)
    and not it.is_true_of(puzzle.answer.of(child))
    and every whose: Child {
      every other in notes.comparisons.of(whose).all {
        other.is_true_of(puzzle.answer.of(whose))
          or not is_asked(whose, about)
          or Int(child) < Int(whose)
          or (child == whose and it.sort_key() <= other.sort_key())
      }
    }
}

// Whether this clue, taken with the grid, rules no toy out of the child's column.
spec fn adds_nothing(clue: Clue, child: Child, known: Grid) -> Bool {
  every rank, toys in known.of(child) {
    every toy in toys { is_possible(toy, child, rank, known, clue) }
  }
}

// Whether, for each finding, one of these rankings has a toy at its rank that it rules out.
spec fn each_rules_out(found: [Finding], rankings: [Ranking]) -> Bool {
  every finding in found {
    any ranking in rankings {
      ranking.get(finding.rank) is some(toy)
        and finding.dropped.has(toy)
        and not finding.kept.has(toy)
    }
  }
}

// Whether these findings cross a toy out of the column, let none back in, and agree with each
// other.
spec fn tells_more(found: [Finding], column: [List<Toy>]) -> Bool {
  found.size > 0
    and (every finding in found {
      finding.rank < column.size and every toy in finding.kept { column[finding.rank].has(toy) }
    })
    and (any toy in column[found[0].rank] { not found[0].kept.has(toy) })
    and agree(found)
}

spec fn agree(found: [Finding]) -> Bool {
  every one in found {
    every other in found { one.rank != other.rank or one.kept == other.kept }
  }
}

pub fn keeps(found: [Finding], ranking: [Toy]) -> Bool {
  found.all(finding => {
    ranking.get(finding.rank) is some(toy)
      and finding.kept.has(toy)
      and not finding.dropped.has(toy)
  })
}

fn first_mistake(puzzle: Puzzle, noted: Grid, about: Child?) -> Spot? {
  proved require has_only(noted, puzzle.toys)
  claim (result is none) == every child: Child {
    if is_asked(child, about) { fits(puzzle.answer.of(child), noted.of(child)) }
  }

  claim if result is some(spot) {
    is_asked(spot.child, about)
      and spot.rank < puzzle.toys.size
      and not noted.of(spot.child)[spot.rank].has(puzzle.answer.of(spot.child)[spot.rank])
  }

  for at, child in Child.all {
    invariant every done in Child.all[..at] {
      if is_asked(done, about) { fits(puzzle.answer.of(done), noted.of(done)) }
    }

    if not is_asked(child, about) { continue }
    for rank, toy in puzzle.answer.of(child) {
      if not noted.of(child)[rank].has(toy) { return Spot { child, rank } }
    }
  }

  none
}

fn first_wrong_comparison(puzzle: Puzzle, notes: Notes, about: Child?) -> (Child, Comparison)? {
  claim (result is none) == every child: Child {
    if is_asked(child, about) {
      notes.comparisons.of(child).are_true_of(puzzle.answer.of(child))
    }
  }

  claim if result is some((child, it)) {
    is_asked(child, about) and is_first_wrong(child, it, puzzle, notes, about)
  }

  for child in Child.all {
    if not is_asked(child, about) { continue }
    listed = notes.comparisons.of(child).listed()
    if listed.first_where(it => not it.is_true_of(puzzle.answer.of(child))) is some(wrong) {
      return (child, wrong)
    }
  }

  none
}

// What one clue leaves of one child's column.
data Lead { clue: Clue, child: Child, column: Column }

// Whether a lead crosses something out, and only what its own clue rules out.
spec fn follows(lead: Lead, known: Grid, open: Candidates) -> Bool {
  lead.clue.tells_of(lead.child)
    and lead.column != known.of(lead.child)
    and is_narrowing(lead.column, known.of(lead.child))
    and every guess: Rankings {
      if are_among(guess, open) and lead.clue.is_true_of(guess) {
        fits(guess.of(lead.child), lead.column)
      }
    }
}

// The best is the one that comes nearest to settling a cell.
fn best_lead(clues: [Clue], known: Grid, open: Candidates, about: Child?) -> Lead? {
  proved require are_all_in(open, known)
  claim if result is some(lead) {
    clues.has(lead.clue) and is_asked(lead.child, about) and follows(lead, known, open)
  }

  claim every truth: Rankings {
    if result is none
        and all_fit(truth, known)
        and clues.all(clue => clue.is_true_of(truth))
        and are_tight(known) {
      every child: Child {
        if is_asked(child, about) {
          every clue in clues { adds_nothing(clue, child, known) }
        }
      }
    }
  }

  leads = clues.flat_map(clue => leads_from(clue, known, open, about))
  leads[try leads.find_min_by(lead => fewest_left(known.of(lead.child), lead.column))]
}

fn leads_from(clue: Clue, known: Grid, open: Candidates, about: Child?) -> List<Lead> {
  proved require are_all_in(open, known)
  claim every lead in result {
    lead.clue == clue and is_asked(lead.child, about) and follows(lead, known, open)
  }

  claim every truth: Rankings {
    if result.is_empty() and all_fit(truth, known) and clue.is_true_of(truth) and are_tight(known) {
      every child: Child {
        if is_asked(child, about) { adds_nothing(clue, child, known) }
      }
    }
  }

  after = narrow_among(known, open, clue)
  changed = Child.all.filter(child => is_asked(child, about) and after.of(child) != known.of(child))
  changed.map(child => Lead { clue, child, column: after.of(child) })
}

fn fewest_left(before: Column, after: Column) -> Int {
  after[sharpest_change(before, after) else panic("a lead changes something")].size
}

// The rank that's left with the fewest toys, of those that have lost one.
fn sharpest_change(before: Column, after: Column) -> Size? {
  claim if result is some(rank) { rank < after.size and has_lost(before[rank], after[rank]) }
  claim if result is none and is_narrowing(after, before) { before == after }

  changed =
    List.filled_by(after.size, rank => rank).filter(rank => has_lost(before[rank], after[rank]))
  changed[try changed.find_min_by(rank => after[rank].size)]
}

fn has_lost(before: [Toy], after: [Toy]) -> Bool { before.any(toy => not after.has(toy)) }

// Leaves out whatever follows from an earlier finding, as that a favorite isn't also second. `open`
// has the rankings that fit the notes.
fn findings(before: Column, after: Column, open: [Ranking]) -> List<Finding> {
  claim every finding in result { after.get(finding.rank) == finding.kept }
  claim every finding in result { finding.dropped.all(toy => not finding.kept.has(toy)) }
  claim every finding in result {
    any toy in finding.dropped { before.get(finding.rank) is some(had) and had.has(toy) }
  }

  claim if is_narrowing(after, before) and after != before { tells_more(result, before) }

  var found = List<Finding>(), column = copy before, left = open.list()
  while found.size < max_findings and sharpest_change(column, after) is some(rank) {
    dropped = column[rank].filter(toy => not after[rank].has(toy))
    found.push(Finding { rank, kept: after[rank], dropped })
    left.retain(ranking => after[rank].has(ranking[rank]))
    column = narrowed_to(column, left)
  }

  found
}
