// How the page as a whole fits the window, and keeps the selected cell in sight.
import test_tabs { css, open_tab }
import ./playing { cell_at, compare_everything }
import ./screens { open_screen }

with test_tabs

test "the largest puzzle fits a small phone, a tablet and a laptop" {
  tab = open_tab("/?puzzle=fiendish-1")
  for width in [340, 768, 1040] {
    tab.resize(width, 700)
    expect not tab.overflows_horizontally(css("html"))
    expect not tab.overflows_horizontally(css(".notebook"))
    expect not tab.overflows_horizontally(css("#division-2"))
  }
}

test "on a small laptop, the last row can be seen while it's written in" {
  screen = open_screen("fiendish-1", 1280, 560)
  screen.tab.focus("Ada's 1st: blank")
  for _ in 1..7 { screen.tab.press("down") }
  screen.expect_clear_of_dock("Ada's 7th: blank")
}

const windows = [(340, 560), (375, 667), (667, 375), (844, 390), (768, 1024), (1366, 620)]

test "in any window, the cell that the arrows reach is in sight, and so are the tools" {
  set_time_limit(120s)
  (width, height) = each(windows)
  screen = open_screen("{each("gentle", "fiendish")}-1", width, height)
  tab = screen.tab

  // A nudge makes the tray taller.
  if each(false, true) { tab.press("h") }
  tab.focus("Ada's 1st: blank")
  rows = tab.count(css("tbody tr"))
  for key in List.filled(rows - 1, "down") + List.filled(rows - 1, "up") {
    tab.press(key)
    screen.expect_clear_of_dock(css(".cell:focus"))
    screen.expect_dock_in_sight()
  }
}

test "on a small phone, each cell comes clear of the message about comparisons" {
  set_time_limit(120s)
  screen = open_screen("fiendish-2", 340, 550)
  tab = screen.tab
  compare_everything(tab)
  tab.focus(css(cell_at("ada", 1)))
  tab.press("c")
  expect tab.has_text(css(".problem"), "Check the comparisons")
  for key in List.filled(6, "down") + List.filled(6, "up") {
    tab.press(key)
    screen.expect_clear_of_dock(css(".cell:focus"))
    screen.expect_dock_in_sight()
  }
}
