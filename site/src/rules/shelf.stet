// The puzzles that a player can choose from.
import ./division { Scheme }

pub const puzzles_per_level = 24

// With four toys, the other schemes repeat one of these, or leave a child with nothing.
const first_schemes: List<Scheme> = [:rotation, :back_and_forth, :one_then_two]

pub table Level | label: Str | toy_count: Size | max_remarks: Size | schemes: List<Scheme> {
  gentle        | "Gentle"   | 4               | 3                 | first_schemes
  curious       | "Curious"  | 5               | 4                 | first_schemes + [:new_leader]
  tricky        | "Tricky"   | 6               | 5                 | [:rotation, :back_and_forth, :new_leader, :pairs]
  fiendish      | "Fiendish" | 7               | 5                 | first_schemes + [:new_leader, :pairs, :back_and_forth]
}

pub type Number = Int where 1 <= it <= puzzles_per_level

pub data PuzzleId { level: Level, number: Number }

pub fn Level.puzzles(self) -> List<PuzzleId> {
  List.filled_by(puzzles_per_level, at => PuzzleId { level: self, number: at + 1 })
}

pub fn all_puzzles() -> List<PuzzleId> { Level.all.flat_map(level => level.puzzles()) }
