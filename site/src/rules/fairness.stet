// Once the rankings are known, how fair was each supposedly fair way of taking turns?
import ./cast { Child }
import ./division { Division }
import ./picking { Rankings }

// A child's least favorite toy is worth one point to them, the next two, and so on.
pub fn points(division: Division, rankings: Rankings, child: Child) -> Int {
  spec liked = rankings.of(child)
  claim result == range_list(0, liked.size).sum(rank => {
    if division.piles.of(child).has(liked[rank]) { liked.size - rank } else { 0 }
  })

  ranking = rankings.of(child)
  var total = 0
  for rank, toy in ranking {
    if division.piles.of(child).has(toy) { total += ranking.size - rank }
  }

  total
}

// How far the luckiest child came out ahead of the unluckiest.
fn gap(division: Division, rankings: Rankings) -> Int {
  spec ada = points(division, rankings, :ada)
  spec milo = points(division, rankings, :milo)
  spec zoe = points(division, rankings, :zoe)
  claim result == max(ada, max(milo, zoe)) - min(ada, min(milo, zoe))

  scores = Child.all.map(child => points(division, rankings, child)).sorted()
  scores[scores.size - 1] - scores[0]
}

// The positions of the divisions that have the smallest gap.
pub fn fairest(divisions: [Division], rankings: Rankings) -> List<Int> {
  claim every at in result { 0 <= at < divisions.size }
  claim every at, division in divisions {
    result.has(at) == every other in divisions { gap(division, rankings) <= gap(other, rankings) }
  }

  gaps = divisions.map(division => gap(division, rankings))
  List.filled_by(gaps.size, at => at).filter(at => gaps[at] == gaps.min())
}
