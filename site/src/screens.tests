// What the tests of layout share: a window of a known size, and checks of what's in sight in it.
import test_tabs { BoundingBox, BrowserTab, open_blank_tab, open_tab }

pub data Screen { tab: BrowserTab, width: Int, height: Int }

// These have the narrowest and the widest of each layout, at the least height that's promised.
pub const roomy_windows: List<(Int, Int)> = [
  (340, 550), (736, 550), (737, 550), (1025, 550), (412, 915),
]

pub fn open_screen(slug: Str, width: Int, height: Int) -> Screen {
  tab = open_tab("/?puzzle={slug}")
  tab.resize(width, height)
  Screen { tab, width, height }
}

// Buttons are larger on a touch screen.
pub fn open_touch_screen(slug: Str, width: Int, height: Int) -> Screen {
  tab = open_blank_tab()
  tab.add_touch_screen()
  tab.resize(width, height)
  tab.visit("/?puzzle={slug}")
  Screen { tab, width, height }
}

// Whether `inner` lies wholly inside `outer`, and at least `margin` from each of its edges.
pub fn is_within(inner: BoundingBox, outer: BoundingBox, margin: F64 = 0.0) -> Bool {
  outer.x + margin <= inner.x
    and inner.x + inner.width <= outer.x + outer.width - margin
    and outer.y + margin <= inner.y
    and inner.y + inner.height <= outer.y + outer.height - margin
}

pub fn Screen.expect_inside(self, box: BoundingBox) {
  expect 0.0 <= box.x and box.x + box.width <= F64(@width)
  expect 0.0 <= box.y and box.y + box.height <= F64(@height)
}

// Pointing fails if something is in the way, and moves the target if it has to be scrolled to.
pub fn Screen.expect_in_sight(self, target: Str) {
  box = @tab.bounding_box(target)
  @expect_inside(box)
  for y in [2.0, box.height - 2.0] { @tab.point_at(target, box.width / 2.0, y) }
  expect @tab.bounding_box(target) == box
}
