import test_tabs { css, open_tab }
import ../playing { compared, solve }
import ../screens { open_screen, roomy_windows }

with test_tabs

test "a writing needs a toy and another, and never the same one twice" {
  tab = open_tab("/")
  tab.click("Compare toys for Milo")
  tab.click(css("#worse-kite"))
  expect tab.is_disabled("Write it down")
  tab.click(css("#better-kite"))
  expect tab.is_disabled(css("#worse-kite")) and not tab.is_checked(css("#worse-kite"))
  expect tab.is_disabled("Write it down")
  for toy in ["bear", "robot", "bear"] { tab.click(css("#worse-{toy}")) }
  tab.click("Write it down")
  expect compared(tab, "milo") == "kite > robot" and not tab.is_visible(css("dialog"))
}

test "closing the dialog writes nothing, and it starts afresh the next time" {
  tab = open_tab("/")
  for target in ["Compare toys for Ada", css("#better-kite"), css("#worse-bear"), "Close"] {
    tab.click(target)
  }

  expect compared(tab, "ada") == "" and tab.is_disabled("Undo")
  tab.click("Compare toys for Ada")
  expect not tab.is_checked(css("#better-kite")) and not tab.is_checked(css("#worse-bear"))
}

test "the dialog goes for good when another tab solves the puzzle" {
  (one, other) = (open_tab("/"), open_tab("/"))
  one.click("Compare toys for Ada")
  expect one.is_visible(css("dialog"))
  solve(other)
  expect not one.is_visible(css("dialog"))
  other.click("Clear all")
  expect not one.is_visible(css("dialog"))
}

test "the dialog doesn't follow the player back to another puzzle" {
  tab = open_tab("/")
  for target in [css("nav button"), "Curious 2, untouched", "Compare toys for Ada"] {
    tab.click(target)
  }

  tab.back()
  expect not tab.is_visible(css("dialog"))
  tab.forward()
  expect not tab.is_visible(css("dialog"))
}

test "in any window, a comparison can be written, and then is in sight" {
  set_time_limit(120s)
  (width, height) = each(roomy_windows)
  screen = open_screen("fiendish-2", width, height)
  tab = screen.tab
  tab.press("m")
  screen.expect_inside(tab.bounding_box(css("dialog")))
  expect not tab.overflows_horizontally(css("dialog"))
  for key in ["s", "t", "enter"] { tab.press(key) }
  screen.expect_in_sight(css("#comparison-ada-ship-train"))
}
