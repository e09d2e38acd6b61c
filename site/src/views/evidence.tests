import test_tabs { BrowserTab, css, open_tab }
import ../playing { drawn, fill, put, select, turns, verdicts }
import ../rules/setter { set_puzzle }
import ../rules/shelf { all_puzzles }

with test_tabs

test "the page shows each day's turns and piles, and the remarks" {
  tab = open_tab("/")
  expect tab.texts(css(".division h2"))
    == ["Monday Round and round", "Tuesday Back and forth", "Wednesday One, then twos"]
  expect tab.texts(css("#division-1 .turns li")) == ["Ada ?", "Milo", "Zoe", "Zoe"]
  expect tab.texts(css(".pile")) == [
    "Ada got the kite", "Milo got the bear and plane", "Zoe got the robot",
    "Ada got the plane", "Milo got the bear", "Zoe got the kite and robot",
    "Ada got the robot", "Milo got the bear and kite", "Zoe got the plane",
  ]
  expect tab.count(css("#division-0 .pile[data-child=milo] .toy")) == 2
  expect tab.attribute(css("#division-0 .pile[data-child=zoe] use"), "href") == "#toy-robot"
  expect tab.texts(css(".speech")) == [
    "Ada: I like the kite more than the robot.",
    "Ada: The bear is my least favorite.",
    "Zoe: The kite is my least favorite.",
  ]
}

test "each card replays its day as far as the notes go" {
  tab = open_tab("/")
  put(tab, "ada", 1, "Plane")
  put(tab, "zoe", 1, "Plane")
  expect turns(tab, 0) == ["Milo ?", "Zoe", "Ada", "Milo"]
  expect turns(tab, 1) == ["Ada takes the plane", "Milo ?", "Zoe", "Zoe"]
  fill(tab, "milo", "Plane Bear")
  expect turns(tab, 0) == ["Milo takes the plane", "Zoe ?", "Ada", "Milo"]
  expect turns(tab, 2) == ["Zoe takes the plane", "Milo takes the bear", "Milo ?", "Ada"]
  expect drawn(tab, "#division-2 .turns li:nth-child(2)") == "bear"
  expect verdicts(tab, "division") == ["open", "open", "open"]
}

test "a day is ticked when it replays to its piles, and crossed when a pick strays" {
  tab = open_tab("/")
  fill(tab, "zoe", "Plane Kite")
  fill(tab, "milo", "Plane Bear Kite")
  expect turns(tab, 0) == ["Milo takes the plane", "Zoe takes the kite, wrongly", "Ada ?", "Milo"]
  expect verdicts(tab, "division") == ["clashes", "open", "agrees"]
  expect tab.attribute(css("#division-0 .verdict"), "aria-label") == "Your notes disagree"
  expect tab.attribute(css("#division-2 .verdict"), "aria-label") == "Your notes agree"
}

test "a remark is ticked or crossed once the notes decide it" {
  tab = open_tab("/")
  expect verdicts(tab, "remark") == ["open", "open", "open"]
  put(tab, "ada", 1, "Kite")
  put(tab, "zoe", 2, "Kite")
  expect verdicts(tab, "remark") == ["agrees", "open", "clashes"]
}

test "pointing at a toy picks it out in every pile" {
  tab = open_tab("/")
  tab.hover(css("#division-0 .pile [data-toy=kite]"))
  expect drawn(tab, ".pile .toy:not(.dimmed)") == "kite" and tab.count(css(".dimmed")) == 9
  tab.hover(css("h1"))
  expect tab.count(css(".dimmed")) == 0
}

test "a fiendish puzzle shows all six days" {
  tab = open_tab("/?puzzle=fiendish-24")
  expect tab.count(css(".division")) == 6
  expect tab.texts(css("#division-5 h2")) == ["Saturday Back and forth"]
  expect turns(tab, 5) == ["Ada ?", "Zoe", "Milo", "Milo", "Zoe", "Ada", "Ada"]
  expect ["ada", "milo", "zoe"].map(child => drawn(tab, "#division-5 .pile[data-child={child}]"))
    == ["kite robot train", "bear ship", "duck frog"]
  expect tab.texts(css(".speech"))[3..]
    == ["Zoe: I like the train more than the ship.", "Zoe: The kite is my least favorite."]
}

test "the faces and toys that are drawn are those that the words name" {
  tab = open_tab("/")
  expect faces(tab, "#division-2 .turns li", 4) == ["zoe", "milo", "milo", "ada"]
  expect faces(tab, ".speech", 3) == ["ada", "ada", "zoe"]
  expect [1, 2, 3].map(at => drawn(tab, ".speech:nth-child({at})"))
    == ["kite robot", "bear", "kite"]
}

fn faces(tab: BrowserTab, selector: Str, count: Int) -> List<Text> {
  List.filled_by(
    count,
    at => tab.attribute(css("{selector}:nth-child({at + 1}) .face"), "data-child") else "",
  )
}

// What's proved of a puzzle is no use unless the player is shown all of it. The test sets each one
// natively, so this also shows that a browser sets the same.
test "the page shows every turn, pile and remark of every puzzle" {
  set_time_limit(120s)
  id = each(all_puzzles())
  puzzle = set_puzzle(id)
  tab = open_tab("/?puzzle={id.slug()}")
  (days, toys) = (words.number(puzzle.divisions.size), words.number(puzzle.toys.size))
  expect tab.texts(css(".masthead p"))[0]
    .starts_with("On {days} days, Ada, Milo and Zoe took turns picking from the same {toys} toys.")
  expect tab.count(css(".division")) == puzzle.divisions.size
  for day, division in puzzle.divisions {
    expect turns(tab, day).map(turn => turn.replace(" ?", ""))
      == division.turns.map(child => Text(child.label))
    expect tab.texts(css("#division-{day} .pile")) == Child.all.map(
      child => "{child.label} got {words.the_toys(division.piles.of(child), "and")}"
    )
  }

  expect tab.count(css(".pile .toy")) == puzzle.divisions.size * puzzle.toys.size
  expect tab.texts(css(".speech")) == puzzle.remarks.map(remark => {
    "{remark.speaker.label}: {words.plain(words.say(remark.opinion, puzzle.toys.size))}"
  })
}

test "a speaker whose notes fit no ranking gets no ticks or crosses" {
  tab = open_tab("/")
  fill(tab, "ada", "Plane Kite Robot")
  expect verdicts(tab, "remark") == ["agrees", "agrees", "open"]
  select(tab, "ada", 4)
  tab.click("Not the bear")
  expect verdicts(tab, "remark") == ["open", "open", "open"] and tab.count(css(".verdict")) == 0
}
