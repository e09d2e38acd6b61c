// How a hint and its clue fit the window. How hints behave is tested in hints.tests and
// bulbs.tests.
import test_tabs { BrowserTab, becomes_true, css, open_tab, wait }
import ../playing {
  cell_at, compare, compare_everything, concluded, fill, follow_hint, load_notes, put, said, select,
}
import ../rules/cast { Child }
import ../rules/helpers { notes_of, write_comparisons }
import ../rules/setter { set_puzzle }
import ../rules/shelf { PuzzleId }
import ../screens { Screen, is_above, open_screen, open_touch_screen, roomy_windows }

with test_tabs

test "on a phone, the remark that a hint points at comes into sight" {
  tab = open_tab("/?puzzle=fiendish-1")
  tab.resize(375, 667)
  select(tab, "ada", 7)
  tab.click("Hint")
  expect tab.bounding_box(css(".speech.hinted")).y >= 0.0
}

test "whichever clue a hint points at comes into sight" {
  set_time_limit(120s)
  (width, height) = each((375, 667), (1280, 560))
  screen = open_screen("tricky-2", width, height)
  tab = screen.tab
  var remarks = 0, days = 0
  while not tab.is_visible(css(".finish")) {
    screen.ask_from(".guide summary")
    screen.expect_inside(tab.bounding_box(css(".evidence .hinted")))
    remarks += tab.count(css(".speech.hinted"))
    days += tab.count(css(".division.hinted"))
    tab.press("h")
    tab.click("Write it in")
  }

  expect remarks > 0 and days > 0
}

fn Screen.expect_clue_in_sight(self) {
  clue = @tab.bounding_box(css(".evidence .hinted"))
  @expect_inside(clue)
  expect not @tab.bounding_boxes(css(".hint, .dock, .notebook")).any(box => box.overlaps(clue))
}

fn Screen.expect_nudge_in_sight(self) {
  @expect_in_sight(css(".hint header p"))
  @expect_in_sight("Explain")
}

fn Screen.expect_explanation_in_sight(self) {
  @expect_in_sight(css(".hint header p"))
  if @tab.is_visible("Write it in") {
    @expect_in_sight(css(".reasons"))
    @expect_in_sight(css(".conclusions"))
  }

  @expect_in_sight(css(".follow"))
}

test "on a small phone, a hint is in sight with its remark, and then its explanation is" {
  set_time_limit(120s)
  (slug, width, height, nth, remark, conclusion) = each(
    (
      "gentle-1",
      375,
      553,
      1,
      "The bear is my least favorite.",
      "Ada's least favorite is the bear.",
    ),
    ("fiendish-2", 375, 667, 16, "I like the bear more than the car.", "Ada's"),
  )

  screen = open_screen(slug, width, height)
  tab = screen.tab
  for _ in 1..nth { follow_hint(tab) }
  tab.click("Hint")
  expect said(tab) == ["Look at what Ada said."]
  expect tab.texts(css(".speech.hinted")) == ["Ada: {remark}"]
  screen.expect_nudge_in_sight()
  screen.expect_clue_in_sight()
  tab.click("Explain")
  expect tab.has_text(css(".conclusions"), conclusion)
  screen.expect_explanation_in_sight()
}

test "at 360 by 560, each of Fiendish 2's hints is in sight with its clue" {
  set_time_limit(120s)
  screen = open_screen("fiendish-2", 360, 560)
  for _ in 0..20 {
    screen.tab.click("Hint")
    screen.expect_nudge_in_sight()
    screen.expect_clue_in_sight()
    screen.tab.click("Explain")
    screen.tab.click("Write it in")
  }

  expect screen.tab.is_visible(css(".finish"))
}

// Scrolls to one end of the page, by moving the focus there, and asks for a hint by its key.
fn Screen.ask_from(self, end: Str) {
  @tab.focus(css(end))
  @tab.press("h")
}

const page_ends = [".masthead button", ".guide summary"]

// In these, a clue may have to give way.
const cramped_windows: List<(Int, Int)> = [(280, 480), (568, 260), (844, 300)]

test "from either end of the page, every hint is in sight with its clue, and so is its explanation" {
  set_time_limit(120s)
  (width, height) = each(roomy_windows)
  screen = open_screen(each("gentle-1", "fiendish-9"), width, height)
  screen.tab.set_reduced_motion(true)  // This halves the test's time.
  var asked = 0
  while not screen.tab.is_visible(css(".finish")) {
    screen.ask_from(page_ends[asked % 2])
    screen.expect_nudge_in_sight()
    screen.expect_clue_in_sight()
    screen.ask_from(page_ends[asked / 2 % 2])
    screen.expect_explanation_in_sight()
    screen.tab.press("enter")
    asked += 1
  }

  expect asked >= 4
}

test "the Explain button brings a day back beside its explanation, after a scroll by hand" {
  screen = open_screen("curious-8", 375, 553)
  screen.tab.click("Hint")
  screen.tab.scroll_by("Explain", 0.0, each(-600.0, 500.0))
  screen.expect_nudge_in_sight()
  screen.tab.click("Explain")
  screen.expect_explanation_in_sight()
  screen.expect_clue_in_sight()
}

test "in any window, a hint about a wrong note is in sight, however often it's asked for" {
  set_time_limit(120s)
  (width, height) = each(roomy_windows + cramped_windows)
  screen = open_screen("fiendish-2", width, height)
  screen.tab.press("c")
  end = each(page_ends)
  screen.ask_from(end)
  expect said(screen.tab) == ["One of your notes on Ada is wrong."]
  screen.expect_nudge_in_sight()
  for _ in 0..2 {
    screen.ask_from(end)
    screen.expect_explanation_in_sight()
  }
}

test "in a cramped window, a hint's words and buttons come first, and its reasons scroll" {
  set_time_limit(120s)
  (width, height) = each(cramped_windows)
  screen = open_screen("fiendish-9", width, height)
  tab = screen.tab
  for asked in 0..6 {
    screen.ask_from(page_ends[asked % 2])
    screen.expect_nudge_in_sight()
    screen.ask_from(page_ends[asked / 2 % 2])
    screen.expect_in_sight(css(".hint header p"))
    screen.expect_in_sight("Write it in")
    expect is_above(tab.bounding_box(css(".hint header")), tab.bounding_box(css(".reasons")))

    tab.hover(css(".conclusions"))
    (last, button) = (tab.bounding_box(css(".conclusions")), tab.bounding_box("Write it in"))
    screen.expect_inside(last)
    expect is_above(last, button)
    tab.click("Write it in")
  }
}

test "reasons that are too long for the window start at their top, and scroll to their end" {
  screen = open_screen("tricky-2", 320, 240)
  tab = screen.tab
  for _ in 0..2 { tab.press("h") }
  screen.expect_in_sight("Write it in")
  room = tab.bounding_box(css(".reasoning"))
  screen.expect_inside(room)
  expect tab.bounding_box(css(".reasons")).y == room.y
  before = tab.bounding_box(css(".conclusions"))
  expect before.y + before.height > room.y + room.height + 1.0
  tab.scroll_by(css(".reasoning"), 0.0, 400.0)
  after = tab.bounding_box(css(".conclusions"))
  expect after.y + after.height <= room.y + room.height + 1.0
}

test "among 63 comparisons, the wrong one comes into sight with its explanation" {
  set_time_limit(120s)
  (width, height) = each(roomy_windows)
  screen = open_screen("fiendish-2", width, height)
  tab = screen.tab
  compare_everything(tab)
  expect not tab.overflows_horizontally(css("html"))
  expect not tab.overflows_horizontally(css(".notebook"))
  tab.click("Hint")
  screen.expect_nudge_in_sight()
  tab.click("Explain")
  expect said(tab) == ["Your note that Zoe likes the kite more than the train is wrong."]
  screen.expect_explanation_in_sight()
  screen.expect_in_sight(css("#comparison-zoe-kite-train.hinted"))
  for end in page_ends {
    screen.ask_from(end)
    screen.expect_explanation_in_sight()
    screen.expect_in_sight(css(".comparison.hinted"))
  }

  tab.click("Rub it out")
  expect tab.count(css(".comparison")) == 62
  screen.expect_in_sight(css(".cell:focus"))
}

test "from the foot of a long list, a hint's clue or its wrong cell comes into sight" {
  set_time_limit(120s)
  (width, height) = each(roomy_windows)
  screen = open_screen("fiendish-2", width, height)
  tab = screen.tab
  compare_everything(tab)
  tab.click("Rub out “Zoe likes the kite more than the train”")
  tab.press("c")
  for _ in 0..2 { screen.ask_from("#comparison-ada-train-robot button") }
  expect said(tab) == ["Your note on Ada's 1st is wrong."]
  screen.expect_explanation_in_sight()
  screen.expect_in_sight(css(".cell.hinted"))
  tab.press("enter")
  screen.ask_from("#comparison-ada-train-robot button")
  screen.expect_nudge_in_sight()
  screen.expect_clue_in_sight()
  screen.ask_from("#comparison-ada-train-robot button")
  screen.expect_explanation_in_sight()
  screen.expect_clue_in_sight()
}

test "on a small phone, each bulb can be tapped, and Ada's hint is in sight with its day" {
  screen = open_touch_screen("fiendish-2", 340, 550)
  tab = screen.tab
  for (name, day) in [("Zoe", "Thursday"), ("Milo", "Tuesday"), ("Ada", "Wednesday")] {
    tab.tap("Hint about {name}")
    expect said(tab) == ["Look at {day}, and think about {name}."]
    expect tab.has_text(css(".evidence .hinted"), day)
    screen.expect_nudge_in_sight()
    screen.expect_clue_in_sight()
    expect not tab.overflows_horizontally(css("html"))
  }

  tab.tap("Explain")
  expect tab.texts(css(".conclusions")) == ["Ada's favorite is the kite, ship or train."]
  screen.expect_explanation_in_sight()
}

// Of the hints about one child from a blank grid, Fiendish 19 has the longest, and Tricky 5 the
// longest that comes after "No single clue".
test "the longest hints about a child are in sight with their clues, and so are their explanations" {
  set_time_limit(120s)
  (width, height) = each(roomy_windows)
  (slug, name, nth) = each(("fiendish-19", "Zoe", 2), ("tricky-5", "Ada", 6))
  screen = open_screen(slug, width, height)
  tab = screen.tab
  tab.set_reduced_motion(true)
  for _ in 1..nth { follow_hint(tab, button: "Hint about {name}") }
  tab.click("Hint about {name}")
  screen.expect_nudge_in_sight()
  screen.expect_clue_in_sight()
  expect tab.is_visible(css(".stuck")) == (slug == "tricky-5")
  if slug == "tricky-5" { screen.expect_in_sight(css(".stuck")) }
  tab.click("Explain")
  screen.expect_explanation_in_sight()
  screen.expect_clue_in_sight()
  if slug == "tricky-5" { screen.expect_in_sight(css(".stuck")) }
}

test "on a small phone, a long explanation leaves all of its day in sight" {
  set_time_limit(120s)
  screen = open_touch_screen("fiendish-3", 340, 550)
  tab = screen.tab
  compare(tab, "ada", "train > kite, car > ship")
  compare(tab, "milo", "ship > bear")
  put(tab, "ada", 4, "Bear")
  select(tab, "ada", 6)
  tab.click("Not the ship")
  for button in ["Hint about Ada", "Explain"] { tab.tap(button) }
  expect tab.attribute(css(".evidence .hinted"), "aria-label") == "Monday"
  screen.expect_clue_in_sight()
  for child in ["ada", "milo", "zoe"] {
    screen.expect_in_sight(css(".division.hinted [data-child={child}] .crate"))
  }

  expect concluded(tab) == [
    "Ada's favorite is the car or train. Ada's 6th favorite isn't the car or train. "
      + "Ada's least favorite isn't the kite.",
  ]

  screen.expect_in_sight(css(".conclusions"))
  screen.expect_in_sight("Write it in")
}

// Notes on a fiendish puzzle, and the child to ask about. The lists go Ada, Milo, Zoe.
data LongHint { number: Int, about: Child, cells: List<Text>, comparisons: List<Text> }

// The longest explanations that a search of right notes found.
const longest: List<LongHint> = [
  LongHint {
    number: 3,
    about: :ada,
    cells: ["? ? ? b ? bckprt ?", "? ? ? ? ? ? ?", "? ? ? ? ? ? ?"],
    comparisons: ["train > kite, car > ship", "ship > bear", ""],
  },
  LongHint {
    number: 7,
    about: :milo,
    cells: ["? ? ? f ? ? ?", "? ? ? ? bcfprt ? bcfprt", "? ? ? ? ? bcdfpt p"],
    comparisons: ["car > train", "bear > frog, car > frog, duck > bear car", ""],
  },
  LongHint {
    number: 4,
    about: :zoe,
    cells: ["? ? ? bcdfkp ? ? ?", "? ? ? ? ? ? bcdfkp", "? ? ? ? ? bdkps s"],
    comparisons: ["", "", "duck > kite"],
  },
]

fn LongHint.load(self, tab: BrowserTab) {
  id = PuzzleId { level: :fiendish, number: @number }
  var notes = notes_of(set_puzzle(id).toys, @cells[0], @cells[1], @cells[2])
  for at, child in Child.all { write_comparisons(edit notes, child, @comparisons[at]) }
  load_notes(tab, id.slug(), notes)
}

// The reasons start at their top. If their end is cut off, the hint says so until it's scrolled to.
fn Screen.expect_reasons_can_be_read(self) {
  (heading, reasons) = (@tab.bounding_box(css(".hint header")), @tab.bounding_box(css(".reasons")))
  foot = @tab.bounding_box(css(".conclusions")).y
  expect is_above(heading, reasons) and reasons.y + 50.0 <= foot
  is_cut_off = reasons.y + reasons.height > foot
  expect @tab.is_visible("Scroll for more") == is_cut_off
  if not is_cut_off { return }

  // They may only scroll where the window has no more than a margin to spare.
  expect @tab.bounding_box(css(".evidence .hinted")).y < 16.0
  @tab.finger_down(css(".reasons"), 100.0, 90.0)
  @tab.finger_move(css(".reasons"), 100.0, -60.0)
  @tab.finger_up()
  expect @tab.bounding_box(css(".reasons")).y + reasons.height <= foot
  expect not @tab.is_visible("Scroll for more")
}

test "from above or below, the longest explanations cover none of their clues" {
  set_time_limit(120s)
  long = each(longest)
  (width, height) = each((340, 550), (340, 600), (375, 553), (736, 550), (737, 550))
  screen = open_touch_screen("fiendish-{long.number}", width, height)
  tab = screen.tab
  tab.set_reduced_motion(true)
  long.load(tab)
  for end in [".masthead button", "tfoot [data-child=zoe] .compare"] {
    tab.tap("Hint about {long.about.label}")
    screen.ask_from(end)
    screen.expect_clue_in_sight()
    for part in [".hint header p", ".conclusions", ".follow"] { screen.expect_in_sight(css(part)) }
    screen.expect_reasons_can_be_read()
    screen.expect_clue_in_sight()
    tab.tap("Dismiss the hint")
    wait(1s)  // A bulb may be in the same place, and a quick second tap there would be ignored.
  }
}

test "the arrows scroll reasons that have the focus, and don't dismiss them" {
  screen = open_screen("fiendish-3", 340, 550)
  tab = screen.tab
  longest[0].load(tab)
  for key in ["shift+h", "shift+h", "shift+tab"] { tab.press(key) }
  expect tab.is_visible("Scroll for more")
  for _ in 0..3 { tab.press("down") }
  expect becomes_true(2s, () => not tab.is_visible("Scroll for more"))
  tab.press("up")
  expect becomes_true(2s, () => tab.is_visible("Scroll for more"))
  screen.expect_in_sight("Write it in")
}

test "on a phone, cells and comparisons come clear of a hint that says no clue adds to a column" {
  set_time_limit(120s)
  screen = open_screen("fiendish-2", each(340, 375), 550)
  tab = screen.tab
  fill(tab, "milo", "Robot Ship Bear Frog Kite Car")
  tab.click("Hint about Milo")
  expect tab.is_visible(css(".stuck")) and tab.is_visible(css(".division.hinted"))
  tab.focus(css(cell_at("milo", 6)))
  for key in List.filled(5, "up") + List.filled(6, "down") + ["tab"] {
    tab.press(key)
    screen.expect_clear_of_dock(css("table :focus"))
  }
}
