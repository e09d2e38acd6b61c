import ./cast { Child }
import ./shelf { Level }

fn said(opinion: Opinion) -> Text { plain(say(opinion, 5)) }

test "each opinion is put in words that mean the same" {
  expect said(:prefers(:kite, :car)) == "I like the kite more than the car."
  expect said(:ranks(:kite, 0)) == "The kite is my favorite."
  expect said(:ranks(:kite, 3)) == "The kite is my 4th favorite."
  expect said(:ranks(:kite, 4)) == "The kite is my least favorite."
  expect said(:in_top(:kite, 2)) == "The kite is in my top two."
  expect said(:in_bottom(:kite, 3)) == "The kite is in my bottom three."
}

test "a series has commas between all but its last two" {
  expect the_toys([:bear], "or") == "the bear"
  expect the_toys([:bear, :car], "or") == "the bear or car"
  expect the_toys([:bear, :car, :kite], "and") == "the bear, car and kite"
}

test "every rank, count and day of the largest puzzle has its own name" {
  expect List.filled_by(7, rank => Text(ordinal(rank))).join(" ") == "1st 2nd 3rd 4th 5th 6th 7th"
  expect List.filled_by(7, rank => rank_name(rank, 7)) == [
    "favorite", "2nd favorite", "3rd favorite", "4th favorite", "5th favorite", "6th favorite",
    "least favorite",
  ]
  expect List.filled_by(8, count => Text(number(count))).join(" ")
    == "no one two three four five six seven"
  expect List.filled_by(6, at => Text(day(at))).join(" ")
    == "Monday Tuesday Wednesday Thursday Friday Saturday"
}

test "no level is too large for the words" (level: Level) {
  expect level.toy_count <= ordinals.size and level.toy_count < numbers.size
  expect level.schemes().size <= days.size
}

test "a toy or a child has the same name wherever it's written" (toy: Toy, child: Child) {
  expect toy.label.lower_ascii() == toy.name and toy.name.starts_with(toy.initial)
  expect child.label.lower_ascii() == child.name
}

test "each mark in a cell is read out" {
  expect describe(:blank) == "blank"
  expect describe(:placed(:kite)) == "the kite"
  expect describe(:inferred(:kite)) == "the kite, by elimination"
  expect describe(:one_of([:car, :kite])) == "the car or kite"
  expect describe(:one_of([])) == "no toy is left"
}
