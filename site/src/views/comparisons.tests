import test_tabs { BrowserTab, css, open_blank_tab, open_tab }
import ../playing {
  blank_column, cell_at, column, compare, compare_everything, compared, drawn, fill, put, select,
  turns, verdicts,
}
import ../screens { open_screen }

with test_tabs

fn all_compared(tab: BrowserTab) -> List<Text> {
  ["ada", "milo", "zoe"].map(child => compared(tab, child))
}

fn is_on_shelf_as(tab: BrowserTab, standing: Str) -> Bool {
  tab.click(css("nav button"))
  is_so = tab.is_visible(standing)
  tab.click("Close")
  is_so
}

test "a comparison is written once, is replaced by its reverse, and is undone and saved" {
  tab = open_tab("/")
  compare(tab, "ada", "kite > robot")
  expect verdicts(tab, "remark")[0] == "agrees" and is_on_shelf_as(tab, "Gentle 1, started")
  for child in ["ada", "milo", "zoe"] { expect column(tab, child) == blank_column }
  compare(tab, "ada", "kite > robot")
  expect all_compared(tab) == ["kite > robot", "", ""]
  compare(tab, "ada", "robot > kite")
  expect compared(tab, "ada") == "robot > kite" and verdicts(tab, "remark")[0] == "clashes"
  tab.click("Undo")
  expect compared(tab, "ada") == "kite > robot" and verdicts(tab, "remark")[0] == "agrees"
  tab.click("Undo")
  expect compared(tab, "ada") == "" and is_on_shelf_as(tab, "Gentle 1, untouched")
  tab.click("Redo")
  tab.reload()
  expect all_compared(tab) == ["kite > robot", "", ""]
}

test "a screen reader gets each comparison's sentence" {
  tab = open_tab("/")
  compare(tab, "milo", "robot > plane bear")
  expect tab.texts(css(".comparison .sr-only"))
    == ["Milo likes the robot more than the bear", "Milo likes the robot more than the plane"]
}

test "comparisons settle a replay's picks, and those that follow from them aren't listed" {
  tab = open_tab("/")
  compare(tab, "milo", "plane > bear kite robot")
  expect tab.is_visible("Milo's 1st: the plane, by elimination")
  expect turns(tab, 0) == ["Milo takes the plane", "Zoe ?", "Ada", "Milo"]
  tab.click("Undo")
  expect compared(tab, "milo") == ""
  tab.click("Redo")
  expect compared(tab, "milo") == "plane > bear, plane > kite, plane > robot"
  compare(tab, "zoe", "robot > bear")
  expect turns(tab, 0) == ["Milo takes the plane", "Zoe ?", "Ada", "Milo"]
  compare(tab, "zoe", "bear > kite")
  expect turns(tab, 0) == ["Milo takes the plane", "Zoe takes the robot", "Ada ?", "Milo"]
  expect column(tab, "zoe") == blank_column and compared(tab, "zoe") == "bear > kite, robot > bear"
  compare(tab, "ada", "kite > bear")
  expect turns(tab, 0)
    == ["Milo takes the plane", "Zoe takes the robot", "Ada takes the kite", "Milo takes the bear"]
  expect verdicts(tab, "division")[0] == "agrees"
  compare(tab, "ada", "bear > kite")
  expect turns(tab, 0) == [
    "Milo takes the plane",
    "Zoe takes the robot",
    "Ada takes the bear, wrongly",
    "Milo takes the kite, wrongly",
  ]

  expect verdicts(tab, "division")[0] == "clashes" and verdicts(tab, "remark")[1] == "clashes"
}

test "comparisons alone solve a puzzle, and then only Undo and Clear all change them" {
  tab = open_tab("/")
  compare(tab, "ada", "plane > kite, kite > robot, robot > bear")
  compare(tab, "milo", "plane > bear, bear > kite, kite > robot")
  compare(tab, "zoe", "plane > robot, robot > bear")
  expect not tab.is_visible(css(".finish"))
  compare(tab, "zoe", "bear > kite")
  expect tab.is_visible(css(".finish")) and is_on_shelf_as(tab, "Gentle 1, solved without hints")
  expect ["ada", "milo", "zoe"].map(child => column(tab, child).join(" "))
    == ["plane kite robot bear", "plane bear kite robot", "plane robot bear kite"]
  expect tab.count(css("tfoot button:disabled")) == 12 and tab.count(css("tfoot button")) == 12
  tab.click("Clear all")
  expect all_compared(tab) == ["", "", ""]
  tab.click("Undo")
  expect all_compared(tab) == [
    "kite > robot, plane > kite, robot > bear",
    "bear > kite, kite > robot, plane > bear",
    "bear > kite, plane > robot, robot > bear",
  ]
}

test "a comparison is rubbed out alone, in one step, and takes its faint toys with it" {
  tab = open_tab("/")
  put(tab, "ada", 1, "Plane")
  put(tab, "ada", 4, "Bear")
  compare(tab, "ada", "kite > robot bear")
  compare(tab, "zoe", "kite > robot")
  expect drawn(tab, "{cell_at("ada", 2)} .inferred") == "kite"
    and drawn(tab, "{cell_at("ada", 3)} .inferred") == "robot"
  tab.click("Rub out “Ada likes the kite more than the robot”")
  expect column(tab, "ada") == ["plane", "", "", "bear"]
  expect all_compared(tab) == ["kite > bear", "", "kite > robot"]
  tab.click("Undo")
  expect column(tab, "ada") == ["plane", "kite", "robot", "bear"]
}

test "a double click rubs out just one" {
  tab = open_tab("/")
  compare(tab, "ada", "plane > bear kite robot")
  place = tab.bounding_box(css("#comparison-ada-plane-bear"))
  tab.double_click("Rub out “Ada likes the plane more than the bear”")
  expect compared(tab, "ada") == "plane > kite, plane > robot"
  expect tab.bounding_box(css("#comparison-ada-plane-kite")).overlaps(place)
}

test "placing, crossing out and erasing change no comparison" {
  tab = open_tab("/")
  compare(tab, "ada", "kite > robot")
  for button in ["Not the kite", "Robot", "Erase", "Erase"] {
    tab.click(button)
    expect compared(tab, "ada") == "kite > robot"
  }
}

test "the page blames the comparisons only if the cells alone fit a ranking" {
  tab = open_tab("/")
  compare(tab, "zoe", "robot > kite")
  fill(tab, "zoe", "Kite")
  expect tab.texts(css(".problem"))
    == ["No ranking fits your notes on Zoe. Check the comparisons against each other and the grid."]

  for rank in 2..=4 {
    select(tab, "zoe", rank)
    tab.click("Not the bear")
  }

  expect tab.texts(css(".problem"))
    == ["No ranking fits your notes on Zoe. Each toy needs a place of its own."]
}

test "comparisons can be written and rubbed out by touch" {
  tab = open_blank_tab()
  tab.add_touch_screen()
  tab.visit("/")
  tab.tap("Compare toys for Zoe")
  for toy in [".better [data-toy=kite]", ".worse [data-toy=bear]", ".worse [data-toy=robot]"] {
    tab.tap(css("dialog {toy}"))
  }

  tab.tap("Write it down")
  tab.tap("Rub out “Zoe likes the kite more than the bear”")
  expect all_compared(tab) == ["", "", "kite > robot"]
}

test "Tab brings each of a child's 21 comparisons into sight, and an arrow brings back the cell" {
  set_time_limit(120s)
  (width, height) = each((340, 550), (1280, 560))
  screen = open_screen("fiendish-2", width, height)
  tab = screen.tab
  compare_everything(tab)
  tab.focus(css(cell_at("ada", 1)))

  // The Compare buttons come before and after Ada's list.
  for _ in 0..23 {
    tab.press("tab")
    screen.expect_in_sight(css("tfoot button:focus"))
  }

  expect tab.is_focused("Compare toys for Milo")
  tab.press("shift+tab")
  screen.expect_in_sight(css(".comparison button:focus"))
  tab.press("down")
  screen.expect_in_sight(css("{cell_at("ada", 2)}:focus"))
}
