// The page as a whole: its addresses and its shelf. See saving.tests and layout.tests for the rest.
import test_tabs { css, open_tab, wait }
import ./playing {
  cell_at, choose, column, compare, drawn, explain_hint, put, puzzle_shown, said, select, turns,
}

with test_tabs

test "the example in README.md runs as shown" {
  tab = open_tab("/")
  expect puzzle_shown(tab) == "Gentle 1"
  expect tab.texts(css("#division-1 .pile[data-child=ada]")) == ["Ada got the plane"]
  put(tab, "ada", 1, "Plane")
  expect turns(tab, 1)[0] == "Ada takes the plane"

  put(tab, "ada", 4, "Bear")
  expect tab.texts(css(".speech[data-verdict=agrees]")) == ["Ada: The bear is my least favorite."]

  compare(tab, "ada", "kite > robot")
  expect [2, 3].map(rank => drawn(tab, "{cell_at("ada", rank)} .inferred")) == ["kite", "robot"]

  explain_hint(tab, button: "Hint about Zoe")
  expect said(tab)[0] == "Look at what Zoe said."
  tab.click("Write it in")
  expect column(tab, "zoe") == ["", "", "", "kite"]

  tab.click("Replay Tuesday")
  wait(1m)
  expect tab.texts(css(".caption p")) == [
    "Ada takes the plane.",
    "The replay stops here. Your notes don't say whether Milo takes the bear, kite or robot.",
  ]
}

test "each puzzle has its own address and notes, and Back returns to the one before" {
  tab = open_tab("/")
  put(tab, "ada", 1, "Kite")
  choose(tab, "Curious 2")
  expect tab.address().ends_with("?puzzle=curious-2") and not tab.is_visible(css("dialog"))
  expect column(tab, "ada") == ["", "", "", "", ""]
  expect tab.is_disabled("Undo")
  tab.back()
  expect puzzle_shown(tab) == "Gentle 1"
  expect column(tab, "ada") == ["kite", "", "", ""]
}

test "Undo outlasts a visit to another puzzle, but not a change there" {
  tab = open_tab("/")
  put(tab, "ada", 1, "Plane")
  tab.click("Clear all")
  choose(tab, "Gentle 2")
  tab.back()
  tab.click("Undo")
  expect column(tab, "ada")[0] == "plane"
  tab.click("Clear all")
  tab.forward()
  expect puzzle_shown(tab) == "Gentle 2"
  tab.click(css(".tray li:first-child .put"))
  tab.back()
  expect puzzle_shown(tab) == "Gentle 1"
  expect tab.is_visible("Ada's 1st: blank") and tab.is_disabled("Undo")
}

test "the shelf says how large each level is" {
  tab = open_tab("/")
  tab.click("Gentle 1, choose another puzzle")
  expect tab.texts(css("dialog h3")) == [
    "Gentle four toys, three days",
    "Curious five toys, four days",
    "Tricky six toys, four days",
    "Fiendish seven toys, six days",
  ]
}

test "an address that names no puzzle opens the first" {
  expect puzzle_shown(open_tab("/?puzzle={each("gentle-0", "tricky-25", "odd", "")}")) == "Gentle 1"
}

test "another puzzle starts at its first cell, even if it lacks the one that was selected" {
  tab = open_tab("/?puzzle=curious-1")
  select(tab, "zoe", 5)
  choose(tab, "Gentle 1")
  tab.click("Kite")
  expect column(tab, "ada") == ["kite", "", "", ""]
}

test "no run of clicks, keys and reloads breaks the page" {
  set_time_limit(120s)
  simulate(only: [], () => open_tab("/").run_random_steps(40))
}
