// Puts a hint into English: where to look, what's to be seen there, and what follows.
import ./best_clue { Step }
import ./cast { Child, Toy }
import ./choices { Choice, choices }
import ./details { details }
import ./division { Division }
import ./finding { Finding }
import ./grid { Candidates }
import ./hint { Hint }
import ./puzzle { Puzzle }
import ./words { liking, spot_name, the_toys }

// This comes first if the player asked about one child, and the hint has to tell of another.
pub fn no_clue_for(child: Child) -> Text {
  "No single clue adds to {child.label}'s column just now."
}

// Which note is wrong is kept back until the hint is explained.
pub fn heading(hint: Hint, puzzle: Puzzle, is_explained: Bool) -> Text {
  match hint {
    :step(step) => nudge(step, puzzle)
    _ if not is_explained => "One of your notes on {hint.child().label} is wrong."
    :wrong_cell(spot) => "Your note on {spot_name(spot)} is wrong."
    :wrong_comparison(child, it) => "Your note that {liking(child, it)} is wrong."
  }
}

pub fn nudge(step: Step, puzzle: Puzzle) -> Text {
  match step.clue {
    :remark(_) => "Look at what {step.child.label} said."
    :division(division) => {
      day = words.day(
        puzzle.divisions.find(division) else panic("the division isn't this puzzle's")
      )
      "Look at {day}, and think about {step.child.label}."
    }
  }
}

pub fn reasons(step: Step, toys: [Toy]) -> List<Text> {
  match step.clue {
    :remark(remark) => [
      "{step.child.label} said, “{words.plain(words.say(remark.opinion, toys.size))}”",
    ]
    :division(division) =>
      tell_turns(division, step.child, step.findings, toys, step.right_notes.rankings(toys))
  }
}

fn tell_turns(
  division: Division,
  child: Child,
  found: [Finding],
  toys: [Toy],
  fitting: Candidates,
) -> List<Text> {
  told = choices(division, child, toys, fitting)
  extra = details(division, child, told, found, toys, fitting)
  var lines = List<Text>()
  for choice in told {
    lines.push(tell_choice(choice, child, toys.size))
    for detail in extra {
      if detail is :on_offer(turn, left) and turn == choice.turn { lines.push(tell_offer(left)) }
    }
  }

  for detail in extra {
    if detail is :taken_over(pairs) { lines.push(tell_pairs(pairs, child)) }
  }

  lines
}

fn tell_choice(choice: Choice, child: Child, toy_count: Size) -> Text {
  is_first = choice.turn == 0
  on_offer = if is_first { "every toy" } else { "{words.number(toy_count - choice.turn)} toys" }
  ending = if is_first or choice.passed.is_empty() {
    ""
  } else {
    ", over {the_toys(choice.passed, "and")}"
  }

  "With {on_offer} to choose from, {child.label} must have taken {the_toys(choice.taken, "or")}{ending}."
}

// The toys and pairs are in alphabetical order, like those of every other sentence.
fn tell_offer(left: [Toy]) -> Text {
  "The {words.series(left.map(toy => Text(toy.name)).sorted(), "or")} was also on offer."
}

fn tell_pairs(pairs: [(Toy, Toy)], child: Child) -> Text {
  ways = pairs.map(((taken, left)) => "the {taken.name} over the {left.name}").sorted()
  "At some point, {child.label} must have taken {ways.join(", or ")}."
}

// This comes before the conclusions, unless the player has no notes yet.
pub const lead_in = "Put that with your notes: "

// Names the toys that are kept, or those that are dropped if that's shorter.
pub fn conclusion(finding: Finding, child: Child, toy_count: Size) -> Text {
  subject = "{child.label}'s {words.rank_name(finding.rank, toy_count)}"
  if finding.kept.size <= max(2, finding.dropped.size) {
    "{subject} is {the_toys(finding.kept, "or")}."
  } else {
    "{subject} isn't {the_toys(finding.dropped, "or")}."
  }
}
