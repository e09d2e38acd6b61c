import ./division { Piles }
import ./helpers { toys_of }

test "a conclusion names what's kept or what's dropped, whichever is shorter" {
  expect conclusion(Finding { rank: 0, kept: toys_of("bc"), dropped: toys_of("d") }, :zoe, 6)
    == "Zoe's favorite is the bear or car."
  expect conclusion(Finding { rank: 5, kept: toys_of("bcdf"), dropped: toys_of("kp") }, :zoe, 6)
    == "Zoe's least favorite isn't the kite or plane."
}

test "a toy is said to be passed over only if it is in every possible play" {
  division = Division {
    scheme: :rotation,
    turns: [:ada, :milo, :zoe, :ada],
    piles: Piles { ada: toys_of("bf"), milo: toys_of("c"), zoe: toys_of("d") },
  }

  plays = [toys_of("bcdf"), toys_of("fcdb")]
  expect tell_turns(division, :ada, toys_of("bcdf"), plays)
    == ["With every toy to choose from, Ada must have taken the bear or frog."]
  expect tell_turns(division, :milo, toys_of("bcdf"), plays)
    == ["With three toys to choose from, Milo must have taken the car, over the duck."]
}
