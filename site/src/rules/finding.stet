// What a hint concludes: the few changes to a child's column that are most worth telling.
import ./cast { Toy }
import ./grid { Column, is_narrowing, narrowed_to }
import ./picking { Ranking }

// More than this would be hard to follow, and the rest can wait for another hint.
const max_findings = 3

// A rank has to hold one of `kept`. The clue has just ruled out `dropped`.
pub data Finding { rank: Size, kept: List<Toy>, dropped: List<Toy> }

pub fn keeps(found: [Finding], ranking: [Toy]) -> Bool {
  found.all(finding => {
    ranking.get(finding.rank) is some(toy)
      and finding.kept.has(toy)
      and not finding.dropped.has(toy)
  })
}

// Leaves out whatever follows from an earlier finding, as that a favorite isn't also second.
// `fitting` has the rankings that fit the notes.
pub fn findings(before: Column, after: Column, fitting: [Ranking]) -> List<Finding> {
  claim every finding in result { after.get(finding.rank) == finding.kept }
  claim every finding in result { finding.dropped.all(toy => not finding.kept.has(toy)) }
  claim every finding in result {
    any toy in finding.dropped { before.get(finding.rank) is some(had) and had.has(toy) }
  }

  claim if is_narrowing(after, before) and after != before { tells_more(result, before) }

  var found = List<Finding>(), column = copy before, left = fitting.list()
  while found.size < max_findings and sharpest_change(column, after) is some(rank) {
    dropped = column[rank].filter(toy => not after[rank].has(toy))
    found.push(Finding { rank, kept: after[rank], dropped })
    left.retain(ranking => after[rank].has(ranking[rank]))
    column = narrowed_to(column, left)
  }

  found
}

// The rank that's left with the fewest toys, of those that have lost one.
pub fn sharpest_change(before: Column, after: Column) -> Size? {
  claim if result is some(rank) { rank < after.size and has_lost(before[rank], after[rank]) }
  claim if result is none and is_narrowing(after, before) { before == after }

  changed =
    List.filled_by(after.size, rank => rank).filter(rank => has_lost(before[rank], after[rank]))
  changed[try changed.find_min_by(rank => after[rank].size)]
}

fn has_lost(before: [Toy], after: [Toy]) -> Bool { before.any(toy => not after.has(toy)) }

// Whether, for each finding, one of these rankings has a toy at its rank that it rules out.
pub spec fn each_rules_out(found: [Finding], rankings: [Ranking]) -> Bool {
  every finding in found {
    any ranking in rankings {
      ranking.get(finding.rank) is some(toy)
        and finding.dropped.has(toy)
        and not finding.kept.has(toy)
    }
  }
}

// Whether these findings cross a toy out of the column, let none back in, and agree with each
// other.
pub spec fn tells_more(found: [Finding], column: [List<Toy>]) -> Bool {
  found.size > 0
    and (every finding in found {
      finding.rank < column.size and every toy in finding.kept { column[finding.rank].has(toy) }
    })
    and (any toy in column[found[0].rank] { not found[0].kept.has(toy) })
    and agree(found)
}

pub spec fn agree(found: [Finding]) -> Bool {
  every one in found {
    every other in found { one.rank != other.rank or one.kept == other.kept }
  }
}
