import ./helpers { column_of, comparisons_of, toys_of, write_comparisons }

const toys: List<Toy> = [:bear, :car, :duck, :frog]
const first = Spot { child: :milo, rank: 0 }
const second = Spot { child: :milo, rank: 1 }

fn expect_milo(notes: Notes, written: Str) {
  expect notes.grid(toys).milo == column_of(toys, written)
}

test "a toy that's placed again moves, but only in that child's ranking" {
  var notes = Notes.blank(4)
  notes.place(Spot { child: :ada, rank: 0 }, :car)
  notes.place(first, :car)
  notes.place(second, :car)
  expect_milo(notes, "? c ? ?")
  expect notes.grid(toys).ada == column_of(toys, "c ? ? ?")
}

test "erasing lifts the toy first, and the crossings-out under it next" {
  var notes = Notes.blank(4)
  notes.toggle(first, :bear, toys)
  notes.place(first, :car)
  notes.erase(first)
  expect_milo(notes, "cdf ? ? ?")
  notes.erase(first)
  expect notes == Notes.blank(4)
}

test "a placed toy can be joined by another, or crossed out" {
  var notes = Notes.blank(4)
  notes.place(first, :car)
  notes.toggle(first, :frog, toys)
  notes.place(second, :duck)
  notes.toggle(second, :duck, toys)
  expect_milo(notes, "cf bcf ? ?")
}

test "a cell's marks leave out a toy that's placed at another rank" {
  var notes = Notes.blank(4)
  notes.toggle(first, :bear, toys)
  notes.place(second, :car)
  expect notes.mark(first, toys, toys_of("df")) == :one_of(toys_of("df"))
}

test "a comparison is written once, replaces its reverse, and is listed alphabetically" {
  var notes = Notes.blank(4)
  write_comparisons(edit notes, :milo, "frog > duck bear, car > duck")
  expect comparisons_of(notes, :milo) == "car > duck, frog > bear, frog > duck"
    and comparisons_of(notes, :ada) == ""
  before = copy notes
  write_comparisons(edit notes, :milo, "frog > bear duck")
  expect notes == before
  write_comparisons(edit notes, :milo, "duck > bear frog")
  expect comparisons_of(notes, :milo) == "car > duck, duck > bear, duck > frog, frog > bear"
  notes.rub_out(:milo, Comparison { better: :duck, worse: :bear })
  expect comparisons_of(notes, :milo) == "car > duck, duck > frog, frog > bear"
}

test "cells and comparisons narrow the rankings together, and neither changes the other" {
  var notes = Notes.blank(4)
  write_comparisons(edit notes, :milo, "frog > car, car > bear")
  notes.place(second, :duck)
  expect notes.rankings(toys).milo == [toys_of("fdcb")] and notes.rankings(toys).ada.size == 24
  expect_milo(notes, "? d ? ?")
  notes.place(first, :bear)
  expect notes.rankings(toys).milo == []
    and comparisons_of(notes, :milo) == "car > bear, frog > car"
}

test "comparisons that go in a circle are kept, and fit no ranking" {
  var notes = Notes.blank(4)
  write_comparisons(edit notes, :zoe, "bear > car, car > duck, duck > bear")
  expect comparisons_of(notes, :zoe) == "bear > car, car > duck, duck > bear"
    and notes.rankings(toys).zoe == []
}

test "in the right notes, a wrong cell is blank and a wrong comparison has gone" {
  var notes = Notes.blank(4)
  notes.toggle(first, :duck, toys)
  notes.place(first, :car)
  for toy in toys_of("cf") { notes.toggle(second, toy, toys) }
  notes.toggle(Spot { child: :milo, rank: 2 }, :bear, toys)
  notes.place(Spot { child: :milo, rank: 3 }, :frog)
  write_comparisons(edit notes, :milo, "duck > bear frog")
  right = notes.only_right(for_each_child(_ => toys))
  expect_milo(right, "? ? cdf f")
  expect comparisons_of(right, :milo) == "duck > frog"
}
