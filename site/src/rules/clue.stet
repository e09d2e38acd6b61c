// The evidence that a player is given, and what each piece of it says about the rankings.
import ./cast { Child, Toy }
import ./division { Division }
import ./picking { Rankings }

// A rank counts from 0, which is the favorite's.
pub type Opinion =
  | prefers(better: Toy, worse: Toy)
  | ranks(toy: Toy, rank: u8)
  | in_top(toy: Toy, count: u8)
  | in_bottom(toy: Toy, count: u8)

pub fn Opinion.is_true_of(self, ranking: [Toy]) -> Bool {
  match self {
    :prefers(better, worse) => ranking.find(worse) is some(rank) and ranking[..rank].has(better)
    :ranks(toy, rank) => ranking.get(rank) == toy
    :in_top(toy, count) => ranking.first_items(count).has(toy)
    :in_bottom(toy, count) => ranking.last_items(count).has(toy)
  }
}

// Says the same as `is_true_of`, by the ranks that the toys have.
pub proof fn what_opinions_mean(ranking: [Toy], rank: Size, other: Size, number: u8) {
  require ranking.all_distinct(toy => toy), rank < ranking.size, other < ranking.size

  spec toy = ranking[rank]
  claim Opinion.prefers(toy, ranking[other]).is_true_of(ranking) == (rank < other)
  claim Opinion.ranks(toy, number).is_true_of(ranking) == (rank == number)
  claim Opinion.in_top(toy, number).is_true_of(ranking) == (rank < number)
  claim Opinion.in_bottom(toy, number).is_true_of(ranking) == (rank >= ranking.size - number)
}

pub data Remark { speaker: Child, opinion: Opinion }

pub fn Remark.is_true_of(self, rankings: Rankings) -> Bool {
  @opinion.is_true_of(rankings.of(@speaker))
}

pub type Clue = division(Division) | remark(Remark)

pub fn Clue.is_true_of(self, rankings: Rankings) -> Bool {
  match self {
    :division(division) => division.comes_from(rankings)
    :remark(remark) => remark.is_true_of(rankings)
  }
}

pub spec fn Clue.tells_of(self, child: Child) -> Bool {
  match self {
    :division(_) => true
    :remark(remark) => remark.speaker == child
  }
}

test "each kind of opinion is true just where its words say" {
  ranking: List<Toy> = [:kite, :bear, :duck, :car]
  expect ranking.filter(toy => Opinion.prefers(toy, :duck).is_true_of(ranking)) == [:kite, :bear]
  expect ranking.filter(toy => Opinion.ranks(toy, 1).is_true_of(ranking)) == [:bear]
  expect ranking.filter(toy => Opinion.in_top(toy, 3).is_true_of(ranking)) == [:kite, :bear, :duck]
  expect ranking.filter(toy => Opinion.in_bottom(toy, 2).is_true_of(ranking)) == [:duck, :car]
}
