// Sets puzzles. It only proposes them, and `Puzzle.checked` decides.
import random { Rng }
import ./cast { Child, Toy, for_each_child }
import ./clue { Opinion, Remark }
import ./division { Division, Scheme, divide }
import ./picking { Rankings }
import ./puzzle { Puzzle, near_misses }
import ./shelf { Level, PuzzleId }

// How long to work on one set of toys and turn orders before trying another.
const max_moves = 400

// The same id always gives the same puzzle. Saved notes and shared links rely on that, so any
// change to how this file draws its random numbers changes every puzzle under them.
pub fn set_puzzle(id: PuzzleId) -> Puzzle {
  var rng = random.stream(id.level.toy_count, id.number)
  loop {
    if attempt(id.level, edit rng) is some(puzzle) { return puzzle }
  }
}

fn attempt(level: Level, edit rng: Rng) -> Puzzle? {
  toys = rng.sample(Toy.all, level.toy_count).sorted_by(toy => Int(toy))
  orders = choose_orders(level, edit rng)
  answer = try choose_answer(toys, orders, level.max_remarks, edit rng)
  divisions = divide_by_each(orders, toys, answer)

  // Two divisions with the same piles would look like a misprint.
  if Set.of(divisions.map(division => division.piles)).size < divisions.size { return none }

  remarks = choose_remarks(true_remarks(answer, level), near_misses(answer, divisions), edit rng)
  Puzzle.checked(toys, divisions, remarks, answer)
}

data TurnOrder { scheme: Scheme, turns: List<Child> }

// The children take it in turns to lead the line, so that each goes first at least once.
fn choose_orders(level: Level, edit rng: Rng) -> List<TurnOrder> {
  schemes = level.schemes()
  leaders = rng.sample(Child.all, 3)
  List.filled_by(schemes.size, at => {
    leader = leaders[at % 3]
    line = [leader] + rng.sample(Child.all.filter(child => child != leader), 2)
    TurnOrder { scheme: schemes[at], turns: schemes[at].turns(line, level.toy_count) }
  })
}

fn divide_by_each(orders: [TurnOrder], toys: [Toy], answer: Rankings) -> List<Division> {
  orders.map(order => Division {
    scheme: order.scheme,
    turns: order.turns,
    piles: divide(toys, answer, order.turns),
  })
}

// Random tastes leave the piles with little to say. So this moves one toy at a time, and keeps each
// move that doesn't hide more, until a few remarks can cover what's hidden.
fn choose_answer(toys: [Toy], orders: [TurnOrder], max_hidden: Size, edit rng: Rng) -> Rankings? {
  var best = for_each_child(_ => rng.sample(toys, toys.size))
  var hidden = Int.max_value()
  for _ in 0..max_moves {
    var trial = copy best
    edit ranking = trial.of(Child.all[rng.below(3)])
    toy = ranking.remove(rng.below(toys.size))
    ranking.insert(rng.below(toys.size), toy)
    if not are_varied(trial) { continue }

    count = near_misses(trial, divide_by_each(orders, toys, trial)).size
    if count <= max_hidden { return trial }
    if count <= hidden { (best, hidden) = (trial, count) }
  }

  none
}

// Children who want much the same toys would make for a dull answer.
fn are_varied(rankings: Rankings) -> Bool {
  differ(rankings.ada, rankings.milo)
    and differ(rankings.milo, rankings.zoe)
    and differ(rankings.zoe, rankings.ada)
}

fn differ(one: [Toy], other: [Toy]) -> Bool {
  one.count(toy => one.find(toy) == other.find(toy)) * 3 <= one.size
}

// Rules out each rival by a true remark, and then drops any remark that the rest make needless.
fn choose_remarks(truths: [Remark], rivals: [Rankings], edit rng: Rng) -> List<Remark> {
  var remarks = List<Remark>()
  for rival in rivals {
    if remarks.any(remark => not remark.is_true_of(rival)) { continue }
    telling = truths.filter(remark => not remark.is_true_of(rival))
    remarks.push(telling[rng.below(telling.size)])
  }

  for at in reverse 0..remarks.size {
    remark = remarks.remove(at)
    is_needed = rivals.any(rival => remarks.all(other => other.is_true_of(rival)))
    if is_needed { remarks.insert(at, remark) }
  }

  remarks
}

fn true_remarks(answer: Rankings, level: Level) -> List<Remark> {
  Child.all.flat_map(
    speaker => opinions(answer.of(speaker), level.names_ranks)
      .map(opinion => Remark { speaker, opinion })
  )
}

// Everything true that a child might say. A top or a bottom has two or three toys in it.
fn opinions(ranking: [Toy], names_ranks: Bool) -> List<Opinion> {
  var found = List<Opinion>()
  for rank, toy in ranking {
    from_bottom = ranking.size - 1 - rank
    if names_ranks or from_bottom == 0 { found.push(:ranks(toy, u8(rank))) }
    for worse in ranking[rank + 1..] { found.push(:prefers(toy, worse)) }
    if 1 <= rank <= 2 and rank + 2 < ranking.size { found.push(:in_top(toy, u8(rank + 1))) }
    if 1 <= from_bottom <= 2 and rank >= 2 { found.push(:in_bottom(toy, u8(from_bottom + 1))) }
  }

  found
}
