// The player's notes that a child likes one toy more than another.
import json { Json }
import ./cast { Toy }
import ./clue { Opinion }

pub data Comparison { better: Toy, worse: Toy } where better != worse

pub fn Comparison.is_true_of(self, ranking: [Toy]) -> Bool {
  claim if ranking.all_distinct(toy => toy) {
    result == any later in 0..ranking.size {
      any earlier in 0..later { ranking[earlier] == @better and ranking[later] == @worse }
    }
  }

  Opinion.prefers(@better, @worse).is_true_of(ranking)
}

pub fn Comparison.reverses(self, other: Comparison) -> Bool {
  @better == other.worse and @worse == other.better
}

// The toys are declared in alphabetical order, so this is alphabetical too.
pub fn Comparison.sort_key(self) -> (Int, Int) { (Int(@better), Int(@worse)) }

// One child's comparisons. They may go in a circle, but two toys are never compared twice.
pub type Comparisons { pub readonly all: List<Comparison> = [] }
  // allow(slow-guard): nine toys make at most 36 pairs.
  claim every later in 0..@all.size {
    every earlier in 0..later {
      @all[later] != @all[earlier] and not @all[later].reverses(@all[earlier])
    }
  }

pub Comparisons is Json

pub fn Comparisons.new() -> Comparisons { Comparisons {} }

pub fn Comparisons.write(edit self, added: Comparison) {
  claim every it: Comparison {
    @all.has(it) == (it == added or ((old @all).has(it) and not it.reverses(added)))
  }

  claim if (old @all).has(added) { self == old self }

  if @all.has(added) { return }
  @all = @all.filter(it => not it.reverses(added)) + [added]
}

pub fn Comparisons.rub_out(edit self, gone: Comparison) {
  claim every it: Comparison { @all.has(it) == ((old @all).has(it) and it != gone) }

  @all = @all.filter(it => it != gone)
}

pub fn Comparisons.are_true_of(self, ranking: [Toy]) -> Bool {
  @all.all(it => it.is_true_of(ranking))
}

pub fn Comparisons.only_true_of(self, ranking: [Toy]) -> Comparisons {
  Comparisons { all: @all.filter(it => it.is_true_of(ranking)) }
}

// The order in which they're shown, and in which hints look at them.
pub fn Comparisons.listed(self) -> List<Comparison> {
  claim is_permutation(result, @all)
  claim every later in 0..result.size {
    every earlier in 0..later { result[earlier].sort_key() <= result[later].sort_key() }
  }

  @all.sorted_by(it => it.sort_key())
}

test "the toys are declared in alphabetical order" {
  names = Toy.all.map(toy => Text(toy.name))
  expect names == names.sorted()
}
