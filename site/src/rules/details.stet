// What a hint adds when a child's choices, as it tells them, aren't enough for its conclusions.
import ./cast { Child, Toy }
import ./choices { Choice, a_toy_that_is_left_is_liked_less }
import ./clue { Opinion }
import ./deduction { possible_plays }
import ./division { Division }
import ./finding { Finding, keeps }
import ./grid { Candidates, are_among, orders_that_fit }
import ./picking { Rankings, are_rankings_of, every_toy_is_taken, is_ranking_of, play }

// At this turn the child took one toy, and left the other.
data Preference { turn: Size, taken: Toy, left: Toy }

// All that one order of picking shows of one child.
type Story = List<Preference>

pub type Detail =
  // At this turn the child left at least one of these toys.
  | on_offer(turn: Size, toys: List<Toy>)
  // For at least one of these pairs, the child took the first toy and left the second.
  | taken_over(pairs: List<(Toy, Toy)>)

fn Detail.is_true_of(self, story: [Preference]) -> Bool {
  match self {
    :on_offer(turn, toys) => story.any(it => it.turn == turn and toys.has(it.left))
    :taken_over(pairs) => story.any(it => pairs.has((it.taken, it.left)))
  }
}

// How long its sentence is.
pub fn Detail.word_count(self) -> Int {
  match self {
    :on_offer(_, toys) => 6 + toys.size
    :taken_over(pairs) => 6 + 6 * pairs.size
  }
}

// `told` has what the hint already says of the child's turns.
pub fn details(
  division: Division,
  child: Child,
  told: [Choice],
  found: [Finding],
  toys: [Toy],
  fitting: Candidates,
) -> List<Detail> {
  // They're true of all the rankings that fit the notes and give the day's piles.
  claim every guess: Rankings {
    if division.comes_from(guess) and are_among(guess, fitting) {
      spec story = story_of(play(guess, division.turns), division.turns, child, toys)
      every detail in result { detail.is_true_of(story) }
    }
  }

  // What's said is enough, with the notes on this child alone, and without a look at the piles.
  claim every guess: Rankings {
    if are_rankings_of(guess, toys)
        and division.turns.size == toys.size
        and fitting.of(child).has(guess.of(child)) {
      spec picks = play(guess, division.turns)
      spec story = story_of(picks, division.turns, child, toys)
      if (every choice in told { choice.happens_in(picks) })
          and every detail in result { detail.is_true_of(story) } {
        keeps(found, guess.of(child))
      }
    }
  }

  turns = division.turns
  rivals = fitting.of(child).filter(ranking => not keeps(found, ranking))
  imagined =
    Set.of(plays_that_fit(told, toys).map(picks => story_of(picks, turns, child, toys))).into_list()
  misleading = imagined.filter(story => rivals.any(ranking => is_story_of(ranking, story)))

  // A rival's own story is one of those, if it fits the choices.
  prove every guess: Rankings {
    if are_rankings_of(guess, toys) and turns.size == toys.size and rivals.has(guess.of(child)) {
      spec picks = play(guess, turns)
      if every choice in told { choice.happens_in(picks) } {
        misleading.has(story_of(picks, turns, child, toys))
      }
    }
  } by {
    every_toy_is_taken(toys, guess, turns)
    a_play_tells_a_true_story(toys, guess, turns, child)
    prove imagined.has(story_of(play(guess, turns), turns, child, toys))
  }

  if misleading.is_empty() { return [] }

  // This ends, since no rival goes with a real story. So each real story has a preference that a
  // misleading one lacks, and `taken_over` can list those.
  real = possible_plays(division, fitting).map(picks => story_of(picks, turns, child, toys))
  var words = 0
  loop {
    if rule_out(misleading, real, words) is some(enough) { return enough }
    words += 1
  }
}

spec fn is_shown(it: Preference, picks: [Toy], turns: [Child], child: Child) -> Bool {
  turns.get(it.turn) == child
    and picks.get(it.turn) == it.taken
    and picks[it.turn + 1..].has(it.left)
}

fn story_of(picks: [Toy], turns: [Child], child: Child, toys: [Toy]) -> Story {
  claim every it: Preference {
    result.has(it) == (is_shown(it, picks, turns, child) and toys.has(it.left))
  }

  var story = Story()
  for turn, taken in picks {
    invariant every it: Preference {
      story.has(it) == (it.turn < turn and is_shown(it, picks, turns, child) and toys.has(it.left))
    }

    if turns.get(turn) != child { continue }
    left = toys.filter(toy => picks[turn + 1..].has(toy))
    story.append(left.map(toy => Preference { turn, taken, left: toy }))
  }

  story
}

fn is_story_of(ranking: [Toy], story: [Preference]) -> Bool {
  story.all(it => Opinion.prefers(it.taken, it.left).is_true_of(ranking))
}

proof fn a_play_tells_a_true_story(toys: [Toy], rankings: Rankings, turns: [Child], child: Child) {
  require are_rankings_of(rankings, toys), turns.size == toys.size

  spec story = story_of(play(rankings, turns), turns, child, toys)
  claim is_story_of(rankings.of(child), story)

  prove every it in story {
    Opinion.prefers(it.taken, it.left).is_true_of(rankings.of(child))
  } by {
    // A story has only toys that were taken over others that were left.
    a_toy_that_is_left_is_liked_less(toys, rankings, turns, it.turn, it.left)
  }
}

// The orders of picking that a player could imagine, from these choices alone.
fn plays_that_fit(told: [Choice], toys: [Toy]) -> List<List<Toy>> {
  claim every picks: List<Toy> {
    if is_ranking_of(picks, toys) and every choice in told { choice.happens_in(picks) } {
      result.has(picks)
    }
  }

  orders_that_fit(List.filled_by(toys.size, turn => {
    toys.filter(toy => told.all(choice => {
      (turn != choice.turn or choice.taken.has(toy))
        and (turn > choice.turn or not choice.passed.has(toy))
    }))
  }))
}

// Finds details that are true of each real story and, together, of no misleading one. It's none if
// that takes more than this many words.
fn rule_out(misleading: [Story], real: [Story], words: Int) -> List<Detail>? {
  claim if result is some(enough) {
    (every story in real {
      every detail in enough { detail.is_true_of(story) }
    })
      and every story in misleading {
        any detail in enough { not detail.is_true_of(story) }
      }
  }

  first = misleading.first() else return []
  for detail in details_against(first, real, words) {
    rest = misleading.filter(story => detail.is_true_of(story))
    if rule_out(rest, real, words - detail.word_count()) is some(more) { return [detail] + more }
  }

  none
}

// The details of at most this many words that are true of each real story, and not of `wrong`. The
// later turn's come first, so that they win a tie, since fewer toys are left to think about then.
fn details_against(wrong: [Preference], real: [Story], words: Int) -> List<Detail> {
  claim every detail in result {
    every story in real { detail.is_true_of(story) }
  }

  turns = Set.of(wrong.map(it => it.turn)).into_list().reversed()
  found = turns.flat_map(turn => offers_against(wrong, real, turn, words))
    + pairs_against(wrong, real, words / 6)
  found.filter(detail => detail.word_count() <= words)
}

fn offers_against(wrong: [Preference], real: [Story], turn: Size, most: Int) -> List<Detail> {
  claim every detail in result {
    every story in real { detail.is_true_of(story) }
  }

  // A toy that may be the one that was taken can't be called "also on offer".
  taken = real.flat_map(story => at_turn(story, turn).map(it => it.taken))
  useless = taken + at_turn(wrong, turn).map(it => it.left)
  left =
    real.map(story => at_turn(story, turn).map(it => it.left).filter(toy => not useless.has(toy)))
  one_from_each(left, most).map(toys => Detail.on_offer(turn, toys))
}

fn pairs_against(wrong: [Preference], real: [Story], most: Int) -> List<Detail> {
  claim every detail in result {
    every story in real { detail.is_true_of(story) }
  }

  useless = pairs_of(wrong)
  shown = real.map(story => pairs_of(story).filter(pair => not useless.has(pair)))
  one_from_each(shown, most).map(pairs => Detail.taken_over(pairs))
}

fn at_turn(story: [Preference], turn: Size) -> Story { story.filter(it => it.turn == turn) }

fn pairs_of(story: [Preference]) -> List<(Toy, Toy)> { story.map(it => (it.taken, it.left)) }

// The ways to choose at most this many items, so that each list has one of them.
fn one_from_each<T: Equal + Copy>(lists: [List<T>], most: Int) -> List<List<T>> {
  claim every chosen in result {
    every list in lists {
      any item in chosen { list.has(item) }
    }
  }

  shortest = lists.min_by(list => list.size) else return [[]]
  if most <= 0 { return [] }
  shortest.flat_map(item => {
    one_from_each(lists.filter(list => not list.has(item)), most - 1).map(rest => [item] + rest)
  })
}
