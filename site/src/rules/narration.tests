import ./division { Piles }
import ./grid { candidates }
import ./helpers { grid_of, toys_of }

fn monday() -> Division {
  Division {
    scheme: :rotation,
    turns: [:ada, :milo, :zoe, :ada, :milo],
    piles: Piles { ada: toys_of("bf"), milo: toys_of("ck"), zoe: toys_of("d") },
  }
}

fn pick_told(picks: Str) -> Text { tell_pick(monday(), "Monday", toys_of(picks)) }

test pick_told {
  ""      => "Ada goes first."
  "bc"    => "Milo takes the car."
  "bcdf"  => "Ada takes the frog."
  "bcdfk" => "Milo gets the kite, the last toy left."
  "bd"    => "By your notes, Milo takes the duck. But on Monday it went to Zoe!"
  "bcdkf" => "By your notes, Milo takes the frog. But on Monday it went to Ada!"
}

fn ending_told(picks: Str, milo: Str) -> Text {
  fitting = candidates(grid_of(toys_of("bcdfk"), "? ? ? ? ?", milo, "? ? ? ? ?"))
  tell_ending(monday(), "Monday", toys_of(picks), fitting)
}

test "a replay that stops names every toy that's still in question, even after a stray pick" {
  stops = "The replay stops here. Your notes don't say whether Milo takes"
  expect ending_told("b", "? ? ? ? ?") == "{stops} the car, duck, frog or kite."
  expect ending_told("b", "b dk ? ? ?") == "{stops} the duck or kite."
  expect ending_told("c", "? ? ? ? ?") == "{stops} the bear, duck, frog or kite."
}

test "a replay that finishes says whether it gave the day's piles" {
  expect ending_told("fkdbc", "? ? ? ? ?") == "Those are Monday's piles exactly."
  expect ending_told("bcdkf", "? ? ? ? ?")
    == "Those aren't Monday's piles, so something in your notes is wrong."
}
