// The puzzles that a player can choose from.
import ./division { Scheme }

pub const puzzles_per_level = 24

// With `names_ranks`, a remark may give a cell away outright, as in "The kite is my 3rd favorite".
// Without it, only a least favorite can be named.
pub table Level | label: Str | toy_count: Size | max_remarks: Size | names_ranks: Bool {
  gentle        | "Gentle"   | 4               | 3                 | true
  curious       | "Curious"  | 5               | 4                 | true
  tricky        | "Tricky"   | 6               | 5                 | false
  fiendish      | "Fiendish" | 7               | 5                 | false
}

// One for each day. With four toys, the other schemes repeat these or leave a child with nothing.
pub fn Level.schemes(self) -> List<Scheme> {
  match self {
    :gentle => [:rotation, :back_and_forth, :one_then_two]
    :curious => [:rotation, :back_and_forth, :one_then_two, :new_leader]
    :tricky => [:rotation, :back_and_forth, :new_leader, :pairs]
    :fiendish => [:rotation, :back_and_forth, :one_then_two, :new_leader, :pairs, :back_and_forth]
  }
}

pub type Number = Int where 1 <= it <= puzzles_per_level

pub data PuzzleId { level: Level, number: Number }

pub fn Level.puzzles(self) -> List<PuzzleId> {
  List.filled_by(puzzles_per_level, at => PuzzleId { level: self, number: at + 1 })
}

pub fn all_puzzles() -> List<PuzzleId> { Level.all.flat_map(level => level.puzzles()) }

// After a level's last puzzle comes the next level's first. The very last has none.
pub fn PuzzleId.next(self) -> PuzzleId? {
  all = all_puzzles()
  all.get((try all.find(self)) + 1)
}

// The puzzle's name in a link and in storage, such as "tricky-3".
pub fn PuzzleId.slug(self) -> Text { "{@level.name}-{@number}" }

pub fn PuzzleId.from_slug(slug: Str) -> PuzzleId? {
  all_puzzles().first_where(id => id.slug() == slug)
}

pub fn PuzzleId.title(self) -> Text { "{@level.label} {@number}" }

test "every puzzle has a slug of its own" (id: PuzzleId) {
  expect PuzzleId.from_slug(id.slug()) == id
}

test "the puzzles run on from one level to the next" {
  expect PuzzleId { level: :gentle, number: 23 }.next() == PuzzleId { level: :gentle, number: 24 }
  expect PuzzleId { level: :gentle, number: 24 }.next() == PuzzleId { level: :curious, number: 1 }
  expect PuzzleId { level: :fiendish, number: 24 }.next() is none
}
