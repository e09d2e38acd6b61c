// What the player has written in the grid of children against ranks.
import json { Json }
import ./cast { Child, Toy, Trio, for_each_child }
import ./grid { Grid }

pub data Spot { child: Child, rank: Size }

// A toy that's placed covers the cell's crossings-out, which come back when it's lifted.
pub data Cell { placed: Toy? = none, crossed: List<Toy> = [] }

pub fn Cell.allows(self, toy: Toy) -> Bool {
  if @placed is some(placed) { placed == toy } else { not @crossed.has(toy) }
}

pub type Notes { pub readonly cells: Trio<List<Cell>> }
  // No toy is placed twice in one child's ranking.
  claim has_no_repeats(@cells.ada) and has_no_repeats(@cells.milo) and has_no_repeats(@cells.zoe)

pub Notes is Json

fn has_no_repeats(cells: [Cell]) -> Bool {
  every later in 0..cells.size {
    every earlier in 0..later {
      cells[later].placed is none or cells[later].placed != cells[earlier].placed
    }
  }
}

pub fn Notes.blank(toy_count: Size) -> Notes {
  Notes { cells: for_each_child(_ => List.filled(toy_count, Cell {})) }
}

pub fn Notes.has_ranks(self, count: Size) -> Bool {
  Child.all.all(child => @cells.of(child).size == count)
}

pub fn Notes.at(self, spot: Spot) -> Cell { @cells.of(spot.child)[spot.rank] }

pub fn Notes.grid(self, toys: [Toy]) -> Grid {
  for_each_child(child => @cells.of(child).map(cell => toys.filter(toy => cell.allows(toy))))
}

// Whether the toy is placed at another of the same child's ranks.
pub fn Notes.has_elsewhere(self, spot: Spot, toy: Toy) -> Bool {
  @cells.of(spot.child).find_where(cell => cell.placed == toy) is some(rank) and rank != spot.rank
}

// Puts a toy at a rank. If it was at another of that child's ranks, it moves.
pub fn Notes.place(edit self, spot: Spot, toy: Toy) {
  claim @at(spot).placed == some(toy)

  var cells = @cells.of(spot.child).map(cell => {
    if cell.placed == toy { Cell { ..cell, placed: none } } else { cell }
  })

  cells[spot.rank].placed = toy
  @cells.of(spot.child) = cells
}

// Lifts the cell's toy, or if it has none, rubs out its crossings-out.
pub fn Notes.erase(edit self, spot: Spot) {
  cell = @at(spot)
  @pencil(spot, if cell.placed is none { [] } else { cell.crossed })
}

// Crosses a toy out of a cell that allows it, and lets it into one that doesn't. So a toy that's
// let in beside a placed one makes the cell say "this or that".
pub fn Notes.toggle(edit self, spot: Spot, toy: Toy, toys: [Toy]) {
  claim if toys.has(toy) { @at(spot).allows(toy) != (old self).at(spot).allows(toy) }

  cell = @at(spot)
  crossed = if cell.placed == toy {
    toys.filter(other => other == toy or cell.crossed.has(other))
  } else {
    toys.filter(other => cell.allows(other) == (other == toy))
  }

  @pencil(spot, crossed)
}

// Leaves a cell with just these of the toys.
pub fn Notes.keep_only(edit self, spot: Spot, kept: [Toy], toys: [Toy]) {
  if kept is [toy] {
    @place(spot, toy)
  } else {
    @pencil(spot, toys.filter(toy => not kept.has(toy)))
  }
}

fn Notes.pencil(edit self, spot: Spot, take crossed: List<Toy>) {
  @cells.of(spot.child)[spot.rank] = Cell { placed: none, crossed }
}

// What a cell shows. A toy is `inferred` if the rest of its column leaves nothing else.
pub type Mark = blank | placed(Toy) | inferred(Toy) | one_of(List<Toy>)

// `possible` has the toys that the child's whole column leaves for this cell.
pub fn Notes.mark(self, spot: Spot, toys: [Toy], possible: [Toy]) -> Mark {
  cell = @at(spot)
  if cell.placed is some(toy) { return :placed(toy) }
  if possible is [toy] { return :inferred(toy) }
  if cell.crossed.is_empty() { return :blank }
  :one_of(toys.filter(toy => cell.allows(toy) and not @has_elsewhere(spot, toy)))
}
