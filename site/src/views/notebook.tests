import test_tabs { css, open_tab }
import ../playing { blank_column, column, compare, drawn, fill, put, select }

with test_tabs

test "a toy goes in the cell that's selected, and moves if it's placed again" {
  tab = open_tab("/")
  put(tab, "milo", 2, "Kite")
  expect tab.texts(css("#tray-title")) == ["Milo's 2nd favorite is the…"]
  expect column(tab, "milo") == ["", "kite", "", ""]
  put(tab, "milo", 4, "Kite")
  expect column(tab, "milo") == ["", "", "", "kite"]
  expect column(tab, "ada") == blank_column
  tab.click("Kite")
  expect column(tab, "milo") == blank_column
}

test "Not and Or leave a cell with several toys" {
  tab = open_tab("/")
  tab.click("Not the bear")
  put(tab, "ada", 2, "Kite")
  expect column(tab, "ada") == ["plane robot", "kite", "", ""]
  tab.click("Or the robot")
  expect column(tab, "ada") == ["kite plane robot", "kite robot", "", ""]
  expect tab.is_visible("Ada's 2nd: the kite or robot")
}

test "the last toy fills itself in, and goes if the others change" {
  tab = open_tab("/")
  fill(tab, "zoe", "Kite Bear Plane")
  expect tab.is_visible("Zoe's 4th: the robot, by elimination")
  tab.click("Erase")
  expect column(tab, "zoe") == ["kite", "bear", "", ""]
}

test "the page says when no ranking fits a child's notes" {
  tab = open_tab("/")
  for rank in 1..=4 {
    expect tab.count(css(".problem")) == 0
    select(tab, "zoe", rank)
    tab.click("Not the bear")
  }

  expect tab.texts(css(".problem"))
    == ["No ranking fits your notes on Zoe. Each toy needs a place of its own."]
}

test "Undo and Redo go through each change, including Clear all" {
  tab = open_tab("/")
  expect tab.is_disabled("Undo") and tab.is_disabled("Clear all") and tab.is_disabled("Erase")
  fill(tab, "ada", "Kite Bear")
  tab.click("Clear all")
  expect column(tab, "ada") == blank_column
  tab.click("Undo")
  expect column(tab, "ada") == ["kite", "bear", "", ""]
  tab.click("Undo")
  expect column(tab, "ada") == ["kite", "", "", ""]
  tab.click("Redo")
  expect column(tab, "ada") == ["kite", "bear", "", ""]
  tab.click("Robot")
  expect tab.is_disabled("Redo")
}

test "each button in the tray shows its own toy" {
  tab = open_tab("/")
  expect ["Bear", "Kite", "Plane", "Robot"].map(toy => drawn(tab, ".put[aria-label={toy}]"))
    == ["bear", "kite", "plane", "robot"]
}

test "the largest grid names each row, cell and tray by its own rank" {
  tab = open_tab("/?puzzle=fiendish-24")
  ranks: List<Text> = ["1st", "2nd", "3rd", "4th", "5th", "6th", "7th"]
  expect tab.texts(css("thead th")) == ["Rank", "Ada", "Milo", "Zoe"]
  expect tab.texts(css("tbody th")) == ranks
  toys = ["Train", "Bear", "Ship", "Duck", "Robot", "Frog", "Kite"]
  titles = ["favorite"] + ranks[1..6].map(rank => "{rank} favorite") + ["least favorite"]
  for at, rank in ranks {
    // The cell is found by where it is, since its id and its label both come from its rank.
    cell = css("tbody tr:nth-child({at + 1}) td:nth-child(3) .cell")
    tab.click(cell)
    expect tab.texts(css("#tray-title")) == ["Milo's {titles[at]} is the…"]
    tab.click(toys[at])
    expect tab.attribute(cell, "aria-label") == "Milo's {rank}: the {toys[at].lower_ascii()}"
  }

  expect column(tab, "milo") == toys.map(toy => toy.lower_ascii())
}

test "a cell draws every toy that's left in it, and the tray strikes out the rest" {
  tab = open_tab("/?puzzle=fiendish-24")
  tab.click("Not the kite")
  expect column(tab, "ada")[0] == "bear duck frog robot ship train"
  expect drawn(tab, ".tray .crossed") == "kite"
}

test "each child whose notes fit no ranking is striped, and the message is about the first" {
  tab = open_tab("/")
  striped = ["ada", "milo", "zoe"].map(child => css("[data-child={child}] .cell.impossible"))
  select(tab, "zoe", 1)
  for toy in ["bear", "kite", "plane", "robot"] { tab.click("Not the {toy}") }
  compare(tab, "milo", "bear > kite, kite > plane, plane > bear")
  expect striped.map(cells => tab.count(cells)) == [0, 4, 4]
  expect tab.texts(css(".problem")) == [
    "No ranking fits your notes on Milo. Check the comparisons against each other and the grid.",
  ]

  tab.click("Rub out “Milo likes the kite more than the plane”")
  expect striped.map(cells => tab.count(cells)) == [0, 0, 4]
  expect tab.texts(css(".problem"))
    == ["No ranking fits your notes on Zoe. Each toy needs a place of its own."]
}
