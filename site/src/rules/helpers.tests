// Short ways to write toys, notes and a day in tests.
import random
import ./cast { Child, Toy }
import ./division { Division, Piles }
import ./grid { Column, Grid }
import ./notes { Notes, Spot }
import ./puzzle { Puzzle }

// Reads toys from their initials, as in "kbd".
pub fn toys_of(initials: Str) -> List<Toy> {
  List.filled_by(initials.size, at => {
    Toy.all.first_where(toy => toy.initial == initials[at..at + 1]) else panic("no such toy")
  })
}

// Reads the toys that each rank allows, as in "b cd ? ?", where ? allows all of `toys`.
pub fn column_of(toys: [Toy], notes: Str) -> Column {
  notes.words().list().map(word => if word == "?" { toys.list() } else { toys_of(word) })
}

pub fn grid_of(toys: [Toy], ada: Str, milo: Str, zoe: Str) -> Grid {
  Grid { ada: column_of(toys, ada), milo: column_of(toys, milo), zoe: column_of(toys, zoe) }
}

pub fn notes_of(toys: [Toy], ada: Str, milo: Str, zoe: Str) -> Notes {
  var notes = Notes.blank(toys.size)
  for child in Child.all {
    for rank, kept in grid_of(toys, ada, milo, zoe).of(child) {
      notes.keep_only(Spot { child, rank }, kept, toys)
    }
  }

  notes
}

// All tests write comparisons in one way, as in "kite > robot, plane > bear kite". That's two
// writings, and the second puts the plane over two toys.
pub fn writings_of(text: Str) -> List<(Toy, List<Toy>)> {
  text.split(',').list().filter(writing => not writing.is_blank()).map(writing => {
    (better, some(others)) = writing.cut('>') else panic("a writing has no >")
    (toy_named(better.trim()), others.words().list().map(name => toy_named(name)))
  })
}

fn toy_named(name: Str) -> Toy { Toy.from_name(name) else panic("no such toy") }

pub fn write_comparisons(edit notes: Notes, child: Child, writings: Str) {
  for (better, others) in writings_of(writings) { notes.compare(child, better, others) }
}

// A child's comparisons, one by one, as in "kite > robot, plane > bear".
pub fn comparisons_of(notes: Notes, child: Child) -> Text {
  notes.comparisons.of(child).listed().map(it => "{it.better.name} > {it.worse.name}").join(", ")
}

// The toys that a sentence names.
pub fn toys_named(text: Str) -> List<Toy> { Toy.all.filter(toy => text.contains(toy.name)) }

// Ada takes the bear and the frog, in either order, Milo the car and Zoe the duck.
pub fn four_toy_day() -> Division {
  Division {
    scheme: :rotation,
    turns: [:ada, :milo, :zoe, :ada],
    piles: Piles { ada: toys_of("bf"), milo: toys_of("c"), zoe: toys_of("d") },
  }
}

// Places, crosses out and compares toys at random. About half of the children get some wrong notes.
pub fn scribbled_all_over(puzzle: Puzzle, seed: u64) -> Notes {
  toys = puzzle.toys
  var notes = Notes.blank(toys.size), rng = random.new(seed)
  for child in Child.all {
    truth = puzzle.answer.of(child)
    is_careless = rng.below(2) == 0
    for _ in 0..rng.below(2 * toys.size) {
      (rank, other) = (rng.below(toys.size), rng.below(toys.size))
      spot = Spot { child, rank }
      is_wrong = is_careless and rng.below(3) == 0
      match rng.below(5) {
        0 => notes.place(spot, truth[if is_wrong { other } else { rank }])
        1 | 2 if rank < other or (is_wrong and rank != other) =>
          notes.compare(child, truth[rank], [truth[other]])
        else => if is_wrong or rank != other { notes.toggle(spot, truth[other], toys) }
      }
    }
  }

  notes
}
