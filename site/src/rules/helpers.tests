// Short ways to write toys and notes in tests.
import random
import ./cast { Child, Toy }
import ./grid { Column, Grid }
import ./notes { Notes, Spot }
import ./puzzle { Puzzle }

// Reads toys from their initials, as in "kbd".
pub fn toys_of(initials: Str) -> List<Toy> {
  List.filled_by(initials.size, at => {
    Toy.all.first_where(toy => toy.initial == initials[at..at + 1]) else panic("no such toy")
  })
}

// Reads the toys that each rank allows, as in "b cd ? ?", where ? allows all of `toys`.
pub fn column_of(toys: [Toy], notes: Str) -> Column {
  notes.words().list().map(word => if word == "?" { toys.list() } else { toys_of(word) })
}

pub fn grid_of(toys: [Toy], ada: Str, milo: Str, zoe: Str) -> Grid {
  Grid { ada: column_of(toys, ada), milo: column_of(toys, milo), zoe: column_of(toys, zoe) }
}

pub fn notes_of(toys: [Toy], ada: Str, milo: Str, zoe: Str) -> Notes {
  var notes = Notes.blank(toys.size)
  for child in Child.all {
    for rank, kept in grid_of(toys, ada, milo, zoe).of(child) {
      notes.keep_only(Spot { child, rank }, kept, toys)
    }
  }

  notes
}

// Makes some writings, as in "k>r p>bk" for the kite over the robot, and the plane over two toys.
pub fn compare(edit notes: Notes, child: Child, writings: Str) {
  for writing in writings.words() {
    notes.compare(child, toys_of(writing[..1])[0], toys_of(writing[2..]))
  }
}

// A child's comparisons, one by one, as in "k>r p>b p>k".
pub fn compared(notes: Notes, child: Child) -> Text {
  notes.comparisons.of(child).listed().map(it => "{it.better.initial}>{it.worse.initial}").join(" ")
}

// Places, crosses out and compares toys at random. About half of the children get some wrong notes.
pub fn scribbled_all_over(puzzle: Puzzle, seed: u64) -> Notes {
  toys = puzzle.toys
  var notes = Notes.blank(toys.size), rng = random.new(seed)
  for child in Child.all {
    truth = puzzle.answer.of(child)
    is_careless = rng.below(2) == 0
    for _ in 0..rng.below(2 * toys.size) {
      (rank, other) = (rng.below(toys.size), rng.below(toys.size))
      spot = Spot { child, rank }
      is_wrong = is_careless and rng.below(3) == 0
      match rng.below(5) {
        0 => notes.place(spot, truth[if is_wrong { other } else { rank }])
        1 | 2 if rank < other or (is_wrong and rank != other) =>
          notes.compare(child, truth[rank], [truth[other]])
        else => if is_wrong or rank != other { notes.toggle(spot, truth[other], toys) }
      }
    }
  }

  notes
}
