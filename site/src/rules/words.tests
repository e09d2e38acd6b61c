fn said(opinion: Opinion) -> Text { plain(say(opinion, 5)) }

test "each opinion is put in words that mean the same" {
  expect said(:prefers(:kite, :car)) == "I like the kite more than the car."
  expect said(:ranks(:kite, 0)) == "The kite is my favorite."
  expect said(:ranks(:kite, 3)) == "The kite is my 4th favorite."
  expect said(:ranks(:kite, 4)) == "The kite is my least favorite."
  expect said(:in_top(:kite, 2)) == "The kite is in my top two."
  expect said(:in_bottom(:kite, 3)) == "The kite is in my bottom three."
}

test "a series has commas between all but its last two" {
  expect the_toys([:bear], "or") == "the bear"
  expect the_toys([:bear, :car], "or") == "the bear or car"
  expect the_toys([:bear, :car, :kite], "and") == "the bear, car and kite"
}
