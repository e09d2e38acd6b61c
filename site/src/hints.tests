// How hints behave. Those about one child are tested in bulbs.tests, and how a hint fits the window
// in views/hint_panel.tests.
import test_tabs { BrowserTab, css, open_tab }
import ./playing {
  cell_at, column, compare, compared, explain_hint, fill, is_hinted, put, said, select, solve,
}
import ./rules/hint_words
import ./rules/setter { set_puzzle }
import ./rules/shelf { Level }

with test_tabs

test "a hint points at a clue, then explains it, and then can be written in" {
  tab = open_tab("/")
  fill(tab, "ada", "Plane Kite Robot")
  fill(tab, "zoe", "Plane Robot Bear")
  put(tab, "milo", 1, "Plane")
  tab.click("Hint")
  expect said(tab) == ["Look at Tuesday, and think about Milo."]
  expect tab.attribute(css(".clue.hinted"), "id") == "division-1"
  expect tab.count(css(".cell.hinted")) == 0
  tab.click("Explain")
  expect said(tab)[1..] == [
    "With three toys to choose from, Milo must have taken the bear, over the kite and robot.",
    "Put that with your notes: Milo's 2nd favorite is the bear.",
  ]
  expect is_hinted(tab, "milo", 2)
  tab.click("Write it in")
  expect column(tab, "milo") == ["plane", "bear", "", ""] and said(tab) == []
  tab.click("Undo")
  expect column(tab, "milo") == ["plane", "", "", ""] and said(tab) == []
}

test "a hint can point at a remark" {
  tab = open_tab("/")
  tab.click("Hint")
  expect tab.texts(css(".speech.hinted")) == ["Ada: The bear is my least favorite."]
}

test "a hint finds a wrong note, and rubs out only that" {
  tab = open_tab("/")
  fill(tab, "milo", "Plane Kite")
  tab.click("Hint")
  expect said(tab) == ["One of your notes on Milo is wrong."]
  tab.click("Explain")
  expect said(tab) == ["Your note on Milo's 2nd is wrong."]
  expect is_hinted(tab, "milo", 2)
  tab.click("Rub it out")
  expect column(tab, "milo") == ["plane", "", "", ""]
}

test "rubbing out a wrong toy uncovers the right crossings-out under it" {
  tab = open_tab("/")
  tab.click("Not the bear")
  tab.click("Not the robot")
  tab.click("Kite")
  explain_hint(tab)
  tab.click("Rub it out")
  expect column(tab, "ada") == ["kite plane", "", "", ""]
}

test "wrong crossings-out all go, even from under a toy, so the right one isn't given away" {
  tab = open_tab("/")
  tab.click("Not the bear")
  tab.click("Not the plane")
  if each(false, true) { tab.click("Kite") }
  explain_hint(tab)
  tab.click("Rub it out")
  expect tab.is_visible("Ada's 1st: blank")
}

// Asks for a hint about a wrong note, rubs that out, and returns what the hint said.
fn rub_out_next(tab: BrowserTab) -> List<Text> {
  tab.click("Hint")
  nudge = said(tab)
  expect tab.count(css(".hinted")) == 0
  tab.click("Explain")
  told = nudge + said(tab) + tab.texts(css(".comparison.hinted .sr-only"))
  tab.click("Rub it out")
  told
}

test "hints take a circle of comparisons apart, one wrong one at a time" {
  tab = open_tab("/")
  compare(tab, "ada", "plane > bear, kite > plane, bear > kite")
  expect compared(tab, "ada") == "bear > kite, kite > plane, plane > bear"
  expect tab.texts(css(".problem"))
    == ["No ranking fits your notes on Ada. Check the comparisons against each other and the grid."]

  expect tab.count(css(".speech[data-child=ada][data-verdict=open]")) == 2
  expect rub_out_next(tab) == [
    "One of your notes on Ada is wrong.",
    "Your note that Ada likes the bear more than the kite is wrong.",
    "Ada likes the bear more than the kite",
  ]

  expect compared(tab, "ada") == "kite > plane, plane > bear" and tab.count(css(".problem")) == 0
  expect rub_out_next(tab)[1] == "Your note that Ada likes the kite more than the plane is wrong."
  expect compared(tab, "ada") == "plane > bear"
  tab.click("Hint")
  expect tab.count(css(".evidence .hinted")) == 1
}

test "a wrong cell is pointed out before a wrong comparison, and each goes alone" {
  tab = open_tab("/")
  for child in ["ada", "zoe"] { compare(tab, child, "robot > kite") }
  put(tab, "zoe", 1, "Kite")
  expect column(tab, "zoe")[0] == "kite"
    and tab.texts(css(".problem")) == [
      "No ranking fits your notes on Zoe. Check the comparisons against each other and the grid.",
    ]

  expect rub_out_next(tab)[1..] == ["Your note on Zoe's 1st is wrong."]
  expect column(tab, "zoe")[0] == ""
  expect compared(tab, "ada") == "robot > kite" and compared(tab, "zoe") == "robot > kite"
  expect rub_out_next(tab)[1..] == [
    "Your note that Ada likes the robot more than the kite is wrong.",
    "Ada likes the robot more than the kite",
  ]

  expect compared(tab, "ada") == "" and compared(tab, "zoe") == "robot > kite"
}

// Follows hints to the finish, and returns their nudges and the remarks that they pointed at.
fn follow_to_the_finish(tab: BrowserTab) -> List<Text> {
  var seen = List<Text>()
  while not tab.is_visible(css(".finish")) {
    tab.click("Hint")
    seen.append(said(tab) + tab.texts(css(".speech.hinted")))
    for button in ["Explain", "Write it in"] { tab.click(button) }
  }

  seen
}

test "no hint is about a child whose cells and comparisons leave one ranking" {
  tab = open_tab("/")
  put(tab, "ada", 1, "Plane")
  put(tab, "ada", 4, "Bear")
  compare(tab, "ada", "kite > robot")
  expect column(tab, "ada") == ["plane", "kite", "robot", "bear"]
  tab.click("Rub out “Ada likes the kite more than the robot”")
  expect column(tab, "ada") == ["plane", "", "", "bear"]
  tab.click("Undo")
  seen = follow_to_the_finish(tab)
  expect seen.any(line => line.contains("Milo")) and not seen.any(line => line.contains("Ada"))
}

test "no hint points at a remark that a comparison has ticked, or writes a comparison" {
  set_time_limit(120s)
  tab = open_tab("/?puzzle=fiendish-2")
  compare(tab, "ada", "bear > car, frog > robot")
  compare(tab, "milo", "car > train")
  compare(tab, "zoe", "ship > car")
  ticked = tab.texts(css(".speech[data-verdict=agrees]"))
  expect ticked == [
    "Ada: I like the bear more than the car.",
    "Ada: I like the frog more than the robot.",
    "Milo: I like the car more than the train.",
    "Zoe: I like the ship more than the car.",
  ]

  seen = follow_to_the_finish(tab)
  expect seen.has("Milo: The car is in my bottom two.") and not seen.any(line => ticked.has(line))
  expect ["ada", "milo", "zoe"].map(child => compared(tab, child))
    == ["bear > car, frog > robot", "car > train", "ship > car"]
}

test "an explanation gives way to the tray when a cell is chosen" {
  tab = open_tab("/")
  tab.click("Hint")
  select(tab, "zoe", 1)
  expect said(tab).size == 1 and tab.is_visible("Kite")
  tab.click("Explain")
  expect not tab.is_visible("Kite")
  select(tab, "zoe", 2)
  expect said(tab) == [] and tab.is_visible("Kite")
}

test "a stopped replay leads to the tray, even if an explanation had covered it" {
  tab = open_tab("/")
  explain_hint(tab)
  tab.click("Replay Monday")
  tab.click("Work on Milo")
  expect said(tab) == [] and tab.texts(css("#tray-title")) == ["Milo's favorite is the…"]
}

test "however a cell is chosen, a nudge stays and an explanation makes way for the tray" {
  tab = open_tab("/")
  tab.click("Hint")
  was_explained = each(false, true)
  if was_explained { tab.click("Explain") }

  // A child's name clicks their 4th, and Ada's is the cell that the explanation has selected.
  way = each("ada", "milo", "zoe", "up", "down", "left", "right", "replay")
  match way {
    "ada" | "milo" | "zoe" => select(tab, way, 4)
    "replay" => {
      tab.click("Replay Monday")
      tab.click("Work on Milo")
    }
    else => tab.press(way)
  }

  expect tab.is_visible(css(".tray"))
  expect said(tab) == if was_explained { [] } else { ["Look at what Ada said."] }
}

test "a hint doesn't follow the player to another puzzle" {
  tab = open_tab("/")
  explain_hint(tab)
  tab.click("Gentle 1, choose another puzzle")
  tab.click("Gentle 2, untouched")
  expect said(tab) == [] and tab.count(css(".hinted")) == 0
}

test "a hint goes for good when another tab changes the notes" {
  (one, other) = (open_tab("/"), open_tab("/"))
  explain_hint(one)
  expect one.count(css(".hinted")) == 2 and not one.is_visible(css(".tray"))
  put(other, "ada", 1, "Plane")
  expect said(one) == [] and one.count(css(".hinted")) == 0 and one.is_visible(css(".tray"))
  other.click("Undo")
  for tab in [one, other] {
    expect tab.is_visible("Ada's 1st: blank") and said(tab) == []
  }
}

test "a hint costs the puzzle its star, unless it's already been solved" {
  tab = open_tab("/")
  is_early = each(true, false)
  if is_early { tab.click("Hint") }
  solve(tab)
  tab.click("Clear all")
  tab.click("Hint")
  tab.click("Gentle 1, choose another puzzle")
  expect tab.is_visible(
    if is_early { "Gentle 1, solved" } else { "Gentle 1, solved without hints" }
  )
}

test "asking twice explains the same hint, and dismissing it changes no notes" {
  tab = open_tab("/")
  tab.click("Hint")
  tab.click("Hint")
  expect said(tab).last() == "Ada's least favorite is the bear." and tab.is_focused("Write it in")
  tab.click("Dismiss the hint")
  expect said(tab) == [] and tab.is_disabled("Undo")
}

test "the first hint of Tricky 2 leaves open the toy that Zoe really took" {
  tab = open_tab("/?puzzle=tricky-2")
  explain_hint(tab)

  // Her pile is the frog and the kite, and she took the kite first.
  expect said(tab) == [
    "Look at Monday, and think about Zoe.",
    "With every toy to choose from, Zoe must have taken the frog or kite. "
      + "With three toys to choose from, Zoe must have taken the frog or kite.",
    "Zoe's favorite is the frog or kite. Zoe's 5th favorite isn't the frog or kite. "
      + "Zoe's least favorite isn't the frog or kite.",
  ]
}

test "the page shows all of each hint, from a blank grid to the finish" {
  set_time_limit(120s)
  id = PuzzleId { level: each(Level.all), number: 2 }
  puzzle = set_puzzle(id)
  toys = puzzle.toys
  tab = open_tab("/?puzzle={id.slug()}")
  var written = Notes.blank(toys.size), lead_in = ""
  while next_hint(puzzle, written) is some(:step(step)) {
    expect not tab.is_visible(css(".finish"))
    explain_hint(tab)
    conclusions =
      step.findings.map(finding => hint_words.conclusion(finding, step.child, toys.size))
    expect said(tab) == [
      hint_words.nudge(step, puzzle),
      hint_words.reasons(step, toys).join(" "),
      lead_in + conclusions.join(" "),
    ]

    expect tab.count(css(".cell.hinted")) == step.findings.size
    for finding in step.findings {
      expect tab.is_visible(css("{cell_at(step.child.name, finding.rank + 1)}.hinted"))
    }

    tab.click("Write it in")
    Hint.step(step).write_in(edit written, puzzle)
    lead_in = "Put that with your notes: "
  }

  expect tab.is_visible(css(".finish"))
}
