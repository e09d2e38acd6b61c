// Finds the next thing that a player could work out, from one clue and the notes that they have.
import ./cast { Child, Toy, for_each_child }
import ./clue { Clue }
import ./deduction { narrow }
import ./grid { Column, Grid, all_fit, fits, tightened }
import ./notes { Notes, Spot }
import ./picking { Rankings }
import ./puzzle { Puzzle }

// More than this would be hard to follow, and the rest can wait for another hint.
const max_findings = 3

// A rank has to hold one of `kept`. The clue has just ruled out `dropped`.
pub data Finding { rank: Size, kept: List<Toy>, dropped: List<Toy> }

pub data Step { clue: Clue, child: Child, findings: List<Finding> }

pub type Hint = mistake(Spot) | step(Step)

pub fn Hint.spots(self) -> List<Spot> {
  match self {
    :mistake(spot) => [spot]
    :step(step) => step.findings.map(finding => Spot { child: step.child, rank: finding.rank })
  }
}

pub fn Hint.write_in(self, edit notes: Notes, toys: [Toy]) {
  match self {
    :mistake(spot) => notes.keep_only(spot, toys, toys)
    :step(step) => for finding in step.findings {
      notes.keep_only(Spot { child: step.child, rank: finding.rank }, finding.kept, toys)
    }
  }
}

// It's none once the notes leave only the answer.
pub fn next_hint(puzzle: Puzzle, noted: Grid) -> Hint? {
  require Child.all.all(child => noted.of(child).size == puzzle.toys.size)

  // A note is called a mistake only if it is one.
  claim if result is some(:mistake(spot)) {
    not noted.of(spot.child)[spot.rank].has(puzzle.answer.of(spot.child)[spot.rank])
  }

  // Following a hint never rules out the answer.
  claim if result is some(:step(step)) { keeps(step.findings, puzzle.answer.of(step.child)) }

  if first_mistake(puzzle, noted) is some(spot) { return :mistake(spot) }
  known = for_each_child(child => tightened(noted.of(child)))
  prove all_fit(puzzle.answer, noted) and all_fit(puzzle.answer, known)
  lead = try best_lead(puzzle, known)
  :step(Step {
    clue: lead.clue,
    child: lead.child,
    findings: findings(known.of(lead.child), lead.column),
  })
}

fn keeps(found: [Finding], ranking: [Toy]) -> Bool {
  found.all(finding => {
    ranking.get(finding.rank) is some(toy)
      and finding.kept.has(toy)
      and not finding.dropped.has(toy)
  })
}

fn first_mistake(puzzle: Puzzle, noted: Grid) -> Spot? {
  for child in Child.all {
    for rank, toy in puzzle.answer.of(child) {
      if not noted.of(child)[rank].has(toy) { return Spot { child, rank } }
    }
  }

  none
}

// What one clue leaves of one child's column.
data Lead { clue: Clue, child: Child, column: Column }

// The best is the one that comes nearest to settling a cell.
fn best_lead(puzzle: Puzzle, known: Grid) -> Lead? {
  claim if result is some(lead) and all_fit(puzzle.answer, known) {
    fits(puzzle.answer.of(lead.child), lead.column)
  }

  prove every clue in puzzle.clues() { clue.is_true_of(puzzle.answer) }
  leads = puzzle.clues().flat_map(clue => leads_from(clue, known))
  leads[try leads.find_min_by(lead => fewest_left(known.of(lead.child), lead.column))]
}

fn leads_from(clue: Clue, known: Grid) -> List<Lead> {
  claim every truth: Rankings {
    if all_fit(truth, known) and clue.is_true_of(truth) {
      every lead in result { fits(truth.of(lead.child), lead.column) }
    }
  }

  after = narrow(known, clue)
  changed = Child.all.filter(child => after.of(child) != known.of(child))
  changed.map(child => Lead { clue, child, column: after.of(child) })
}

fn fewest_left(before: Column, after: Column) -> Int {
  after[sharpest_change(before, after) else panic("a lead changes something")].size
}

// The rank that's left with the fewest toys, of those that have changed.
fn sharpest_change(before: Column, after: Column) -> Size? {
  changed = List.filled_by(after.size, rank => rank).filter(rank => after[rank] != before[rank])
  changed[try changed.find_min_by(rank => after[rank].size)]
}

// Leaves out whatever follows from an earlier finding, as that a favorite isn't also second.
fn findings(before: Column, after: Column) -> List<Finding> {
  claim every finding in result { after.get(finding.rank) == finding.kept }
  claim every finding in result { finding.dropped.all(toy => not finding.kept.has(toy)) }

  var found = List<Finding>(), column = copy before
  while found.size < max_findings and sharpest_change(column, after) is some(rank) {
    dropped = column[rank].filter(toy => not after[rank].has(toy))
    found.push(Finding { rank, kept: after[rank], dropped })
    column[rank] = after[rank]
    column = tightened(column)
  }

  found
}
