// Puts a hint into English: where to look, what's to be seen there, and what follows.
import ./cast { Child, Toy }
import ./deduction { possible_plays }
import ./division { Division }
import ./grid { Candidates }
import ./hint { Finding, Step }
import ./puzzle { Puzzle }
import ./words { the_toys }

pub fn nudge(step: Step, puzzle: Puzzle) -> Text {
  match step.clue {
    :remark(_) => "Look at what {step.child.label} said."
    :division(division) => {
      day = words.day(
        puzzle.divisions.find(division) else panic("the division isn't this puzzle's")
      )
      "Look at {day}, and think about {step.child.label}."
    }
  }
}

pub fn reasons(step: Step, toys: [Toy], open: Candidates) -> List<Text> {
  match step.clue {
    :remark(remark) => [
      "{step.child.label} said, “{words.plain(words.say(remark.opinion, toys.size))}”",
    ]
    :division(division) => tell_turns(division, step.child, toys, possible_plays(division, open))
  }
}

// Says what the child did at each turn, as far as all the possible plays agree. The last turn of
// all is left out, since it offers no choice.
fn tell_turns(division: Division, child: Child, toys: [Toy], plays: [List<Toy>]) -> List<Text> {
  var lines = List<Text>()
  for turn in 0..toys.size - 1 {
    if division.turns[turn] != child { continue }
    taken = the_toys(toys.filter(toy => plays.any(picks => picks[turn] == toy)), "or")
    passed = toys.filter(toy => plays.all(picks => picks[turn + 1..].has(toy)))
    on_offer = if turn == 0 { "every toy" } else { "{words.number(toys.size - turn)} toys" }
    ending = if turn == 0 or passed.is_empty() { "" } else { ", over {the_toys(passed, "and")}" }
    lines.push("With {on_offer} to choose from, {child.label} must have taken {taken}{ending}.")
  }

  lines
}

// Names the toys that are kept, or those that are dropped if that's shorter.
pub fn conclusion(finding: Finding, child: Child, toy_count: Size) -> Text {
  subject = "{child.label}'s {words.rank_name(finding.rank, toy_count)}"
  if finding.kept.size <= max(2, finding.dropped.size) {
    "{subject} is {the_toys(finding.kept, "or")}."
  } else {
    "{subject} isn't {the_toys(finding.dropped, "or")}."
  }
}
