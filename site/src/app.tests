import test_tabs { css, open_tab }

with test_tabs

test "the page shows each day's turns and piles, and the remarks" {
  tab = open_tab("/")
  expect tab.texts(css(".division h2"))
    == ["Monday Round and round", "Tuesday Back and forth", "Wednesday One, then twos"]
  expect tab.texts(css("#division-1 .turns li")) == ["Ada", "Milo", "Zoe", "Zoe"]
  expect tab.texts(css(".pile")) == [
    "Ada got the kite", "Milo got the bear and plane", "Zoe got the robot",
    "Ada got the plane", "Milo got the bear", "Zoe got the kite and robot",
    "Ada got the robot", "Milo got the bear and kite", "Zoe got the plane",
  ]
  expect tab.count(css("#division-0 .pile[data-child=milo] .toy")) == 2
  expect tab.attribute(css("#division-0 .pile[data-child=zoe] use"), "href") == "#toy-robot"
  expect tab.texts(css(".speech")) == [
    "Ada: I like the kite more than the robot.",
    "Ada: The bear is my least favorite.",
    "Zoe: The kite is my least favorite.",
  ]
}
