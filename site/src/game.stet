// The puzzle that's open.
import ./rules/setter { set_puzzle }
import ./rules/shelf { PuzzleId }

pub var id = PuzzleId { level: :gentle, number: 1 }
pub live puzzle = set_puzzle(@id)
