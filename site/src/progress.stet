// What the browser remembers: the notes on each puzzle, and which one was open last.
import json { Json }
import storage
import ./rules/notes { Notes }
import ./rules/shelf { PuzzleId }

data Attempt { notes: Notes? = none, was_solved: Bool = false, had_hints: Bool = false }

// Puzzles go by their slugs.
data Saved { last_opened: Text = "", attempts: Map<Text, Attempt> = Map() }
Saved is Json

const storage_key = "everyone-took-their-favorite"

// Only the area :unsent outlasts a browser that's killed. It starts from whatever an earlier
// release saved in :local.
live earlier = storage.slot(storage_key, Saved {})
live store = storage.slot(storage_key, @earlier.value, area: :unsent)

pub fn last_opened() -> PuzzleId? { PuzzleId.from_slug(@store.value.last_opened) }

pub fn remember_opened(id: PuzzleId) { @store.change(it => it.last_opened = id.slug()) }

// Notes of the wrong shape can only have been edited by hand, and are ignored.
pub fn notes_on(id: PuzzleId) -> Notes {
  size = id.level.toy_count
  if attempt(id).notes is some(notes) and notes.has_ranks(size) { notes } else { Notes.blank(size) }
}

pub fn save_notes(id: PuzzleId, notes: Notes) {
  @store.change(it => it.attempts.get_or_insert(id.slug(), Attempt {}).notes = copy notes)
}

// A puzzle stays solved on the shelf, even if its notes are cleared to play it again.
pub fn record_solved(id: PuzzleId) {
  @store.change(it => it.attempts.get_or_insert(id.slug(), Attempt {}).was_solved = true)
}

// Hints on a puzzle that's already been solved don't take away its star.
pub fn record_hint(id: PuzzleId) {
  if attempt(id).was_solved { return }
  @store.change(it => it.attempts.get_or_insert(id.slug(), Attempt {}).had_hints = true)
}

pub table Standing | label: Str {
  untouched        | "untouched"
  started          | "started"
  solved           | "solved"
  starred          | "solved without hints"
}

pub fn standing(id: PuzzleId) -> Standing {
  if attempt(id).was_solved {
    return if attempt(id).had_hints { :solved } else { :starred }
  }

  if notes_on(id) == Notes.blank(id.level.toy_count) { :untouched } else { :started }
}

fn attempt(id: PuzzleId) -> Attempt { @store.value.attempts.get(id.slug()) else Attempt {} }
