// Where the grid draws its toys. Which toys it draws is tested in notebook.tests.
import test_tabs { BoundingBox, BrowserTab, css }
import ../playing { drawn, select }
import ../screens { is_within, open_screen }

with test_tabs

const least_toy_width = 20.0
const cell_border = 2.0

fn comes_before(one: BoundingBox, other: BoundingBox) -> Bool {
  (one.y == other.y and one.x + one.width < other.x) or one.y + one.height <= other.y
}

// The toys are inside the cell's borders, clear of each other, and in the order of reading.
fn expect_laid_out(cell: BoundingBox, toys: [BoundingBox]) {
  for at, toy in toys {
    expect is_within(toy, cell, margin: cell_border)
    expect toy.width >= least_toy_width
    for later in toys[at + 1..] { expect comes_before(toy, later) }
  }
}

// `cell` is an id such as "ada-0", whose rank counts from 0.
fn expect_holds(tab: BrowserTab, cell: Str, toys: Str) {
  expect drawn(tab, "#cell-{cell}") == toys
  expect_laid_out(
    tab.bounding_box(css("#cell-{cell}")),
    toys.words().list().map(toy => tab.bounding_box(css("#cell-{cell} [data-toy={toy}]"))),
  )
}

fn cross_out(tab: BrowserTab, child: Str, rank: Int, toys: Str) {
  select(tab, child, rank)
  for toy in toys.words() { tab.click("Not the {toy}") }
}

test "six toys stay in their cell, and a click anywhere in the cell below selects that one" {
  set_time_limit(120s)
  (width, height) = each((1280, 800), (340, 550), (390, 750))
  tab = open_screen("fiendish-2", width, height).tab
  cross_out(tab, "ada", 1, "bear")
  cross_out(tab, "ada", 2, "bear car ship train")
  expect_holds(tab, "ada-0", "car frog kite robot ship train")
  expect_holds(tab, "ada-1", "frog kite robot")

  second = css("#cell-ada-1")
  box = tab.bounding_box(second)
  for (across, down) in [(0.3, 0.1), (0.7, 0.1), (0.1, 0.5), (0.9, 0.9)] {
    select(tab, "ada", 1)
    tab.point_at(second, across * box.width, down * box.height)
    tab.click(second)
    expect tab.attribute(second, "aria-pressed") == "true"
  }
}

test "five toys in the last row stay off Compare" {
  tab = open_screen("fiendish-2", 1280, 800).tab
  for button in ["Hint", "Explain", "Write it in"] { tab.click(button) }
  expect_holds(tab, "zoe-6", "bear car frog kite ship")
  button = tab.bounding_box("Compare toys for Zoe")
  expect not tab.bounding_boxes(css(".cell .toy")).any(toy => toy.overlaps(button))
}

test "five toys stay in a cell of a six-toy puzzle" {
  tab = open_screen("tricky-2", 1280, 800).tab
  cross_out(tab, "milo", 2, "car")
  expect_holds(tab, "milo-1", "frog kite robot ship train")
}

test "three toys stay between the sides of a narrow cell" {
  (width, height) = each((340, 550), (737, 800), (1025, 768))
  tab = open_screen("gentle-1", width, height).tab
  for child in ["ada", "milo"] {
    cross_out(tab, child, 1, "bear")
    expect_holds(tab, "{child}-0", "kite plane robot")
  }
}
