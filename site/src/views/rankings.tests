// How the grid is laid out. Which toys it draws is tested in notebook.tests.
import test_tabs { BoundingBox, BrowserTab, css }
import ../playing { cell_at, compare, drawn, follow_hint, load_notes, select }
import ../rules/cast { Toy }
import ../rules/notes { Notes, Spot }
import ../rules/setter { set_puzzle }
import ../rules/shelf { Level, PuzzleId }
import ../screens { is_above, is_within, open_screen, roomy_windows }

with test_tabs

const least_toy_width = 20.0
const cell_border = 2.0

fn comes_before(one: BoundingBox, other: BoundingBox) -> Bool {
  (one.y == other.y and one.x + one.width < other.x) or is_above(one, other)
}

// The toys are inside the cell's borders, clear of each other, and in the order of reading.
fn expect_laid_out(cell: BoundingBox, toys: [BoundingBox]) {
  for at, toy in toys {
    expect is_within(toy, cell, margin: cell_border)
    expect toy.width >= least_toy_width
    for later in toys[at + 1..] { expect comes_before(toy, later) }
  }
}

fn expect_holds(tab: BrowserTab, child: Str, rank: Int, toys: Str) {
  cell = cell_at(child, rank)
  expect drawn(tab, cell) == toys
  expect_laid_out(
    tab.bounding_box(css(cell)),
    toys.words().list().map(toy => tab.bounding_box(css("{cell} [data-toy={toy}]"))),
  )
}

fn cross_out(tab: BrowserTab, child: Str, rank: Int, toys: Str) {
  select(tab, child, rank)
  for toy in toys.words() { tab.click("Not the {toy}") }
}

test "six toys stay in their cell, and a click anywhere in the cell below selects that one" {
  set_time_limit(120s)
  (width, height) = each((1280, 800), (340, 550), (390, 750))
  tab = open_screen("fiendish-2", width, height).tab
  cross_out(tab, "ada", 1, "bear")
  cross_out(tab, "ada", 2, "bear car ship train")
  expect_holds(tab, "ada", 1, "car frog kite robot ship train")
  expect_holds(tab, "ada", 2, "frog kite robot")

  second = css(cell_at("ada", 2))
  box = tab.bounding_box(second)
  for (across, down) in [(0.3, 0.1), (0.7, 0.1), (0.1, 0.5), (0.9, 0.9)] {
    select(tab, "ada", 1)
    tab.point_at(second, across * box.width, down * box.height)
    tab.click(second)
    expect tab.attribute(second, "aria-pressed") == "true"
  }
}

test "five toys in the last row stay off Compare" {
  tab = open_screen("fiendish-2", 1280, 800).tab
  follow_hint(tab)
  expect_holds(tab, "zoe", 7, "bear car frog kite ship")
  button = tab.bounding_box("Compare toys for Zoe")
  expect not tab.bounding_boxes(css(".cell .toy")).any(toy => toy.overlaps(button))
}

test "five toys stay in a cell of a six-toy puzzle" {
  tab = open_screen("tricky-2", 1280, 800).tab
  cross_out(tab, "milo", 2, "car")
  expect_holds(tab, "milo", 2, "frog kite robot ship train")
}

test "three toys stay between the sides of a narrow cell" {
  (width, height) = each((340, 550), (737, 800), (1025, 768))
  tab = open_screen("gentle-1", width, height).tab
  for child in ["ada", "milo"] {
    cross_out(tab, child, 1, "bear")
    expect_holds(tab, child, 1, "kite plane robot")
  }
}

// Ada's cells show every number of toys that a cell can, down to none. Milo's are placed, but for
// a last that's inferred. Zoe's are all as full as can be, so that full cells meet.
fn every_kind_of_cell(toys: [Toy]) -> Notes {
  var notes = Notes.blank(toys.size)
  for rank, toy in toys {
    for crossed in toys[..rank + 1] { notes.toggle(Spot { child: :ada, rank }, crossed, toys) }
    if rank < toys.size - 1 { notes.place(Spot { child: :milo, rank }, toy) }
    notes.toggle(Spot { child: :zoe, rank }, toy, toys)
  }

  notes
}

// The first is what a scroll bar leaves of 340. The layout changes after 736 and after 1024.
const widths = [325, 340, 360, 390, 480, 600, 736, 737, 844, 1024, 1025, 1100, 1280, 1920]

// A row's height in each level, in a window that's over 736 wide. In a narrower one it's 48.
const row_heights = [68.0, 64.0, 58.0, 52.0]

test "at any width, whatever a cell shows is laid out inside it, and its row is no taller" {
  set_time_limit(120s)
  id = PuzzleId { level: each(Level.all), number: 2 }
  toys = set_puzzle(id).toys
  tab = open_screen(id.slug(), 1280, 800).tab
  tab.set_reduced_motion(true)  // A toy that's placed drops in from outside its cell.
  load_notes(tab, id.slug(), every_kind_of_cell(toys))
  for rank, toy in toys {
    for at, shown in toys.filter(other => other != toy) {
      expect tab.attribute(css("{cell_at("zoe", rank + 1)} .toy:nth-child({at + 1})"), "data-toy")
        == shown.name
    }
  }

  for width in widths {
    tab.resize(width, 800)
    boxes = tab.bounding_boxes(css(".cell .toy"))
    var next = 0
    for at, cell in tab.bounding_boxes(css(".cell")) {
      count = [toys.size - 1 - at / 3, 1, toys.size - 1][at % 3]
      expect_laid_out(cell, boxes[next..next + count])
      expect cell.height.round() == if width <= 736 { 48.0 } else { row_heights[Int(id.level)] }
      next += count
    }

    expect next == boxes.size
  }
}

test "at 1280 by 800, the grid, each favorite's six comparisons and the tools are all in sight" {
  set_time_limit(120s)
  screen = open_screen("fiendish-2", 1280, 800)
  tab = screen.tab
  compare(tab, "ada", "ship > bear car frog kite robot train")
  for child in ["milo", "zoe"] { compare(tab, child, "robot > bear car frog kite ship train") }
  screen.expect_inside(tab.bounding_box(css(".dock")))
  parts = css(".child, .cell, .comparison")
  expect tab.bounding_boxes(parts).size == 3 + 21 + 18
  screen.expect_clear_of_dock(parts)
}

test "the bulbs fit their columns, whose heads are as tall as they were without them" {
  (width, height) = each(roomy_windows)
  tab = open_screen("fiendish-2", width, height).tab
  for child in ["ada", "milo", "zoe"] {
    head = tab.bounding_box(css("th[data-child={child}]"))
    bulb = tab.bounding_box(css("th[data-child={child}] .bulb"))
    expect head.height.round() == if width <= 736 { 30.0 } else { 38.0 }
    expect bulb.width >= 24.0 and bulb.height >= 24.0
    expect head.x <= tab.bounding_box(css("th[data-child={child}] .face")).x
    expect bulb.x + bulb.width <= head.x + head.width
  }
}
