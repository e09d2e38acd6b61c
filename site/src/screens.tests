// What the tests of layout share: a window of a known size, and checks of what's in sight in it.
import test_tabs { BoundingBox, BrowserTab, css, open_blank_tab, open_tab }

pub data Screen { tab: BrowserTab, width: Int, height: Int }

// These have the narrowest and the widest of each layout, at the least height that's promised.
pub const roomy_windows: List<(Int, Int)> = [
  (340, 550), (736, 550), (737, 550), (1025, 550), (412, 915),
]

pub fn open_screen(slug: Str, width: Int, height: Int) -> Screen {
  tab = open_tab("/?puzzle={slug}")
  tab.resize(width, height)
  Screen { tab, width, height }
}

// Buttons are larger on a touch screen.
pub fn open_touch_screen(slug: Str, width: Int, height: Int) -> Screen {
  tab = open_blank_tab()
  tab.add_touch_screen()
  tab.resize(width, height)
  tab.visit("/?puzzle={slug}")
  Screen { tab, width, height }
}

// Whether `inner` lies wholly inside `outer`, and at least `margin` from each of its edges.
pub fn is_within(inner: BoundingBox, outer: BoundingBox, margin: F64 = 0.0) -> Bool {
  outer.x + margin <= inner.x
    and inner.x + inner.width <= outer.x + outer.width - margin
    and outer.y + margin <= inner.y
    and inner.y + inner.height <= outer.y + outer.height - margin
}

pub fn is_above(one: BoundingBox, other: BoundingBox) -> Bool { one.y + one.height <= other.y }

fn Screen.window(self) -> BoundingBox {
  BoundingBox { x: 0.0, y: 0.0, width: F64(@width), height: F64(@height) }
}

pub fn Screen.expect_inside(self, box: BoundingBox) { expect is_within(box, @window()) }

// The dock has the tray and the tools. Its foot may be a fraction of a pixel below the window's.
pub fn Screen.expect_dock_in_sight(self) {
  expect is_within(@tab.bounding_box(css(".dock")), @window(), margin: -1.0)
}

// Whatever this names in the grid is neither scrolled off the grid's top nor under the dock.
pub fn Screen.expect_clear_of_dock(self, target: Str) {
  (grid, dock) = (@tab.bounding_box(css(".rankings")), @tab.bounding_box(css(".dock")))
  boxes = @tab.bounding_boxes(target)
  expect not boxes.is_empty()
  for box in boxes {
    @expect_inside(box)
    expect grid.y <= box.y and is_above(box, dock)
  }
}

// Pointing fails if something is in the way, and moves the target if it has to be scrolled to.
pub fn Screen.expect_in_sight(self, target: Str) {
  box = @tab.bounding_box(target)
  @expect_inside(box)
  for y in [2.0, box.height - 2.0] { @tab.point_at(target, box.width / 2.0, y) }
  expect @tab.bounding_box(target) == box
}
