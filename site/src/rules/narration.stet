// What the page says as a replay goes on.
import ./cast { Child, Toy }
import ./division { Division }
import ./grid { Candidates }
import ./replay { possible_picks }
import ./verdict { first_stray, is_stray }
import ./words

// Tells of the last of these picks.
pub fn tell_pick(division: Division, day: Str, picks: [Toy]) -> Text {
  toy = picks.last() else return "{division.turns[0].label} goes first."
  turn = picks.size - 1
  child = division.turns[turn].label
  if is_stray(division, turn, toy) {
    owner = Child.all.first_where(other => division.piles.of(other).has(toy)) else panic("lost toy")
    return "By your notes, {child} takes the {toy.name}. But on {day} it went to {owner.label}!"
  }

  if picks.size == division.turns.size {
    "{child} gets the {toy.name}, the last toy left."
  } else {
    "{child} takes the {toy.name}."
  }
}

// Tells why a replay goes no further than these picks.
pub fn tell_ending(division: Division, day: Str, picks: [Toy], fitting: Candidates) -> Text {
  if first_stray(division, picks) is not none and picks.size == division.turns.size {
    return "Those aren't {day}'s piles, so something in your notes is wrong."
  }

  child = division.turns.get(picks.size) else return "Those are {day}'s piles exactly."
  choices = possible_picks(fitting.of(child), picks)
  if choices.is_empty() {
    return "The replay stops here, since no ranking fits your notes on {child.label}."
  }

  "The replay stops here. Your notes don't say whether {child.label} takes {words.the_toys(choices, "or")}."
}
