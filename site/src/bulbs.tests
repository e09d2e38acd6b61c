// Hints about one child, which their light bulb gives. How they fit the window is tested in
// views/hint_panel.tests.
import test_tabs { BrowserTab, css, open_tab }
import ./playing {
  blank_column, column, compare, compared, concluded, explain_hint, fill, put, said, select, solve,
}

with test_tabs

// Asks about a child and writes the hint in. Returns its nudge, and then its conclusions.
fn follow_about(tab: BrowserTab, name: Str) -> List<Text> {
  tab.click("Hint about {name}")
  nudge = said(tab)
  tab.click("Explain")
  conclusions = concluded(tab)
  tab.click("Write it in")
  nudge + conclusions
}

test "three hints about Zoe leave the other columns blank" {
  tab = open_tab("/")
  expect follow_about(tab, "Zoe") == ["Look at what Zoe said.", "Zoe's least favorite is the kite."]
  expect follow_about(tab, "Zoe")
    == ["Look at Wednesday, and think about Zoe.", "Zoe's favorite is the plane."]
  expect follow_about(tab, "Zoe")
    == ["Look at Monday, and think about Zoe.", "Zoe's 2nd favorite is the robot."]
  expect column(tab, "zoe") == ["plane", "robot", "bear", "kite"]
  expect column(tab, "ada") == blank_column and column(tab, "milo") == blank_column
}

test "when the clues run out for Milo, the hint says so, and gives what Hint would" {
  tab = open_tab("/")
  expect follow_about(tab, "Milo")
    == ["Look at Monday, and think about Milo.", "Milo's favorite is the bear or plane."]
  expect follow_about(tab, "Milo") == [
    "Look at Wednesday, and think about Milo.",
    "Milo's least favorite is the plane or robot. Milo's 2nd favorite isn't the robot.",
  ]

  expect follow_about(tab, "Milo")
    == ["Look at Tuesday, and think about Milo.", "Milo's 3rd favorite isn't the bear."]
  before = column(tab, "milo")
  expect follow_about(tab, "Milo") == [
    "No single clue adds to Milo's column just now.",
    "Look at what Ada said.",
    "Ada's least favorite is the bear.",
  ]

  expect column(tab, "ada") == ["", "", "", "bear"] and column(tab, "milo") == before
}

test "asking about another child replaces a hint with one that isn't explained" {
  tab = open_tab("/")
  put(tab, "ada", 1, "Plane")
  select(tab, "milo", 2)
  tab.press("shift+h")
  expect said(tab) == ["Look at Monday, and think about Milo."]
  if each(true, false) {
    tab.press("shift+h")
    expect concluded(tab) == ["Milo's favorite is the plane."]
  }

  tab.click("Hint about Zoe")
  expect said(tab) == ["Look at what Zoe said."] and tab.count(css(".cell.hinted")) == 0
  expect tab.texts(css(".evidence .hinted")) == ["Zoe: The kite is my least favorite."]
  expect column(tab, "ada") == ["plane", "", "", ""]
  expect column(tab, "milo") == blank_column and column(tab, "zoe") == blank_column
  tab.press("h")
  expect concluded(tab) == ["Zoe's least favorite is the kite."]
}

test "a hint about Zoe finds her wrong cell and then her wrong comparison, whatever Ada's notes" {
  tab = open_tab("/")
  if each(false, true) { put(tab, "ada", 1, "Bear") }
  put(tab, "zoe", 1, "Kite")
  compare(tab, "zoe", "bear > robot")
  for wrong in ["on Zoe's 1st", "that Zoe likes the bear more than the robot"] {
    tab.click("Hint about Zoe")
    expect said(tab) == ["One of your notes on Zoe is wrong."]
    tab.click("Explain")
    expect said(tab) == ["Your note {wrong} is wrong."]
    tab.click("Rub it out")
  }

  tab.click("Hint about Zoe")
  expect said(tab) == ["Look at what Zoe said."]
}

test "a hint about Zoe takes her comparisons as known, and leaves them be" {
  tab = open_tab("/")
  listed = "bear > kite, plane > kite, robot > kite"
  compare(tab, "zoe", listed)
  expect follow_about(tab, "Zoe")
    == ["Look at Wednesday, and think about Zoe.", "Zoe's favorite is the plane."]
  expect column(tab, "zoe")[0] == "plane" and compared(tab, "zoe") == listed
  tab.click("Undo")
  expect column(tab, "zoe")[0] == "" and compared(tab, "zoe") == listed
}

test "asking about a child costs the star, and does nothing once the puzzle is solved" {
  tab = open_tab("/")
  tab.click("Hint about Milo")
  solve(tab)
  for name in ["Ada", "Milo", "Zoe"] { expect tab.is_disabled("Hint about {name}") }
  tab.press("shift+h")
  expect said(tab) == []
  tab.click("Gentle 1, choose another puzzle")
  expect tab.is_visible("Gentle 1, solved")
}

test "in Fiendish 2, Zoe's hint is Hint's, and six about Milo settle just his column" {
  tab = open_tab("/?puzzle=fiendish-2")
  for button in ["Hint", "Hint about Zoe"] {
    tab.click(button)
    expect said(tab) == ["Look at Thursday, and think about Zoe."]
    tab.reload()
  }

  expect follow_about(tab, "Milo")
    == ["Look at Tuesday, and think about Milo.", "Milo's favorite is the kite, robot or train."]
  for _ in 1..6 { _ = follow_about(tab, "Milo") }
  expect column(tab, "milo") == ["robot", "ship", "bear", "frog", "kite", "car", "train"]
  for child in ["ada", "zoe"] { expect column(tab, child).all(cell => cell == "") }
}

test "Explain, Hint, H and the same bulb each explain a hint, even one that tells of another" {
  tab = open_tab("/")
  is_stuck = each(false, true)
  if is_stuck { fill(tab, "zoe", "Plane Robot Bear") }
  tab.click("Hint about Zoe")
  way = each("Explain", "Hint", "h", "Hint about Zoe")
  if way == "h" { tab.press(way) } else { tab.click(way) }
  expect tab.is_visible("No single clue adds to Zoe's column just now.") == is_stuck
  expect concluded(tab) == [
    if is_stuck {
      "Ada's least favorite is the bear."
    } else {
      "Zoe's least favorite is the kite."
    },
  ]
}

test "the bulb of the child that a hint tells of explains Hint's, but replaces another bulb's" {
  tab = open_tab("/")
  fill(tab, "zoe", "Plane Robot Bear")
  first = each("Hint", "Hint about Zoe")
  tab.click(first)
  tab.click("Hint about Ada")
  expect said(tab)[0] == "Look at what Ada said."
  expect tab.is_visible("Write it in") == (first == "Hint")
}

test "another child's wrong note changes nothing that a hint says, until the clues run out" {
  tab = open_tab("/")
  clean = open_tab("/", browser: "other")

  // This is wrong, and no ranking fits the comparisons.
  if each(true, false) {
    put(tab, "ada", 1, "Bear")
  } else {
    compare(tab, "ada", "bear > kite, kite > robot, robot > bear")
  }

  for _ in 0..3 {
    for it in [tab, clean] { explain_hint(it, button: "Hint about Milo") }
    expect tab.texts(css(".hint header p, .reasons, .conclusions b"))
      == clean.texts(css(".hint header p, .reasons, .conclusions b"))
    for it in [tab, clean] { it.click("Write it in") }
  }

  tab.click("Hint about Milo")
  expect said(tab)
    == ["No single clue adds to Milo's column just now.", "One of your notes on Ada is wrong."]
}

test "a hint about Milo neither builds on Ada's wrong note nor rubs it out" {
  tab = open_tab("/")
  put(tab, "ada", 1, "Bear")
  explain_hint(tab, button: "Hint about Milo")
  expect said(tab) == [
    "Look at Monday, and think about Milo.",
    "With every toy to choose from, Milo must have taken the bear or plane.",
    "Put that with your notes: Milo's favorite is the bear or plane.",
  ]

  tab.click("Write it in")
  expect column(tab, "milo")[0] == "bear plane" and column(tab, "ada")[0] == "bear"
}

test "once a hint about a child has gone, Hint gives its own" {
  tab = open_tab("/")
  explain_hint(tab, button: "Hint about Milo")
  tab.click("Dismiss the hint")
  expect tab.is_disabled("Undo")
  tab.click("Hint")
  expect said(tab) == ["Look at what Ada said."]
}

test "a column is still called by its child's name, and the guide tells of the bulb and its key" {
  tab = open_tab("/")
  expect tab.name_of(css("th[data-child=milo]")) == "Milo"
  expect tab.name_of(css("th[data-child=milo] button")) == "Hint about Milo"
  tab.click("Keyboard")
  for words in ["choose the light bulb at the head of their column", "Shift+H asks for a hint"] {
    expect tab.has_text(css(".guide"), words)
  }
}
