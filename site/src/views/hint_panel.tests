import test_tabs { BrowserTab, becomes_true, css, open_tab, wait }
import ../playing {
  cell_at, column, compare, compare_everything, compared, concluded, explain_hint, fill,
  follow_hint, is_hinted, load_notes, put, said, select, solve,
}
import ../rules/cast { Child }
import ../rules/helpers { notes_of, write_comparisons }
import ../rules/hint { next_hint }
import ../rules/notes { Notes }
import ../rules/setter { set_puzzle }
import ../rules/shelf { Level, PuzzleId }
import ../screens { Screen, open_screen, open_touch_screen }

with test_tabs

test "a hint points at a clue, then explains it, and then can be written in" {
  tab = open_tab("/")
  fill(tab, "ada", "Plane Kite Robot")
  fill(tab, "zoe", "Plane Robot Bear")
  put(tab, "milo", 1, "Plane")
  tab.click("Hint")
  expect said(tab) == ["Look at Tuesday, and think about Milo."]
  expect tab.attribute(css(".clue.hinted"), "id") == "division-1"
  expect tab.count(css(".cell.hinted")) == 0
  tab.click("Explain")
  expect said(tab)[1..] == [
    "With three toys to choose from, Milo must have taken the bear, over the kite and robot.",
    "Put that with your notes: Milo's 2nd favorite is the bear.",
  ]
  expect is_hinted(tab, "milo", 2)
  tab.click("Write it in")
  expect column(tab, "milo") == ["plane", "bear", "", ""] and said(tab) == []
  tab.click("Undo")
  expect column(tab, "milo") == ["plane", "", "", ""] and said(tab) == []
}

test "a hint can point at a remark" {
  tab = open_tab("/")
  tab.click("Hint")
  expect tab.texts(css(".speech.hinted")) == ["Ada: The bear is my least favorite."]
}

test "on a phone, the remark that a hint points at comes into sight" {
  tab = open_tab("/?puzzle=fiendish-1")
  tab.resize(375, 667)
  select(tab, "ada", 7)
  tab.click("Hint")
  expect tab.bounding_box(css(".speech.hinted")).y >= 0.0
}

test "whichever clue a hint points at comes into sight" {
  set_time_limit(120s)
  tab = open_tab("/?puzzle=tricky-2")
  (width, height) = each((375, 667), (1280, 560))
  tab.resize(width, height)
  var remarks = 0, days = 0
  while not tab.is_visible(css(".finish")) {
    tab.focus(css(".guide summary"))
    tab.press("h")
    clue = tab.bounding_box(css(".evidence .hinted"))
    expect 0.0 <= clue.x and clue.x + clue.width <= F64(width)
    expect 0.0 <= clue.y and clue.y + clue.height <= F64(height)
    remarks += tab.count(css(".speech.hinted"))
    days += tab.count(css(".division.hinted"))
    tab.press("h")
    tab.click("Write it in")
  }

  expect remarks > 0 and days > 0
}

fn Screen.expect_clue_in_sight(self) {
  clue = @tab.bounding_box(css(".evidence .hinted"))
  @expect_inside(clue)
  expect not @tab.bounding_boxes(css(".hint, .dock, .notebook")).any(box => box.overlaps(clue))
}

fn Screen.expect_nudge_in_sight(self) {
  @expect_in_sight(css(".hint header p"))
  @expect_in_sight("Explain")
}

fn Screen.expect_explanation_in_sight(self) {
  @expect_in_sight(css(".hint header p"))
  if @tab.is_visible("Write it in") {
    @expect_in_sight(css(".reasons"))
    @expect_in_sight(css(".conclusions"))
  }

  @expect_in_sight(css(".follow"))
}

test "on a small phone, a hint is in sight with its remark, and then its explanation is" {
  set_time_limit(120s)
  (slug, width, height, nth, remark, conclusion) = each(
    (
      "gentle-1",
      375,
      553,
      1,
      "The bear is my least favorite.",
      "Ada's least favorite is the bear.",
    ),
    ("fiendish-2", 375, 667, 16, "I like the bear more than the car.", "Ada's"),
  )

  screen = open_screen(slug, width, height)
  tab = screen.tab
  for _ in 1..nth { follow_hint(tab) }
  tab.click("Hint")
  expect said(tab) == ["Look at what Ada said."]
  expect tab.texts(css(".speech.hinted")) == ["Ada: {remark}"]
  screen.expect_nudge_in_sight()
  screen.expect_clue_in_sight()
  tab.click("Explain")
  expect tab.has_text(css(".conclusions"), conclusion)
  screen.expect_explanation_in_sight()
}

test "at 360 by 560, each of Fiendish 2's hints is in sight with its clue" {
  set_time_limit(120s)
  screen = open_screen("fiendish-2", 360, 560)
  for _ in 0..20 {
    screen.tab.click("Hint")
    screen.expect_nudge_in_sight()
    screen.expect_clue_in_sight()
    screen.tab.click("Explain")
    screen.tab.click("Write it in")
  }

  expect screen.tab.is_visible(css(".finish"))
}

// Scrolls to one end of the page, by moving the focus there, and asks for a hint by its key.
fn Screen.ask_from(self, end: Str) {
  @tab.focus(css(end))
  @tab.press("h")
}

const page_ends = [".masthead button", ".guide summary"]

// These have the narrowest and the widest of each layout, at the least height that's promised.
const roomy_windows: List<(Int, Int)> = [
  (340, 550), (736, 550), (737, 550), (1025, 550), (412, 915),
]

// In these, a clue may have to give way.
const cramped_windows: List<(Int, Int)> = [(280, 480), (568, 260), (844, 300)]

test "from either end of the page, every hint is in sight with its clue, and so is its explanation" {
  set_time_limit(120s)
  (width, height) = each(roomy_windows)
  screen = open_screen(each("gentle-1", "fiendish-9"), width, height)
  screen.tab.set_reduced_motion(true)  // This halves the test's time.
  var asked = 0
  while not screen.tab.is_visible(css(".finish")) {
    screen.ask_from(page_ends[asked % 2])
    screen.expect_nudge_in_sight()
    screen.expect_clue_in_sight()
    screen.ask_from(page_ends[asked / 2 % 2])
    screen.expect_explanation_in_sight()
    screen.tab.press("enter")
    asked += 1
  }

  expect asked >= 4
}

test "the Explain button brings a day back beside its explanation, after a scroll by hand" {
  screen = open_screen("curious-8", 375, 553)
  screen.tab.click("Hint")
  screen.tab.scroll_by("Explain", 0.0, each(-600.0, 500.0))
  screen.expect_nudge_in_sight()
  screen.tab.click("Explain")
  screen.expect_explanation_in_sight()
  screen.expect_clue_in_sight()
}

test "in any window, a hint about a wrong note is in sight, however often it's asked for" {
  set_time_limit(120s)
  (width, height) = each(roomy_windows + cramped_windows)
  screen = open_screen("fiendish-2", width, height)
  screen.tab.press("c")
  end = each(page_ends)
  screen.ask_from(end)
  expect said(screen.tab) == ["One of your notes on Ada is wrong."]
  screen.expect_nudge_in_sight()
  for _ in 0..2 {
    screen.ask_from(end)
    screen.expect_explanation_in_sight()
  }
}

test "in a cramped window, a hint's words and buttons come first, and its reasons scroll" {
  set_time_limit(120s)
  (width, height) = each(cramped_windows)
  screen = open_screen("fiendish-9", width, height)
  tab = screen.tab
  for asked in 0..6 {
    screen.ask_from(page_ends[asked % 2])
    screen.expect_nudge_in_sight()
    screen.ask_from(page_ends[asked / 2 % 2])
    screen.expect_in_sight(css(".hint header p"))
    screen.expect_in_sight("Write it in")
    heading = tab.bounding_box(css(".hint header"))
    expect heading.y + heading.height <= tab.bounding_box(css(".reasons")).y

    tab.hover(css(".conclusions"))
    (last, button) = (tab.bounding_box(css(".conclusions")), tab.bounding_box("Write it in"))
    screen.expect_inside(last)
    expect last.y + last.height <= button.y
    tab.click("Write it in")
  }
}

test "reasons that are too long for the window start at their top, and scroll to their end" {
  screen = open_screen("tricky-2", 320, 240)
  tab = screen.tab
  for _ in 0..2 { tab.press("h") }
  screen.expect_in_sight("Write it in")
  room = tab.bounding_box(css(".reasoning"))
  screen.expect_inside(room)
  expect tab.bounding_box(css(".reasons")).y == room.y
  before = tab.bounding_box(css(".conclusions"))
  expect before.y + before.height > room.y + room.height + 1.0
  tab.scroll_by(css(".reasoning"), 0.0, 400.0)
  after = tab.bounding_box(css(".conclusions"))
  expect after.y + after.height <= room.y + room.height + 1.0
}

test "at 1280 by 800, the grid, each favorite's six comparisons and the tools are all in sight" {
  set_time_limit(120s)
  screen = open_screen("fiendish-2", 1280, 800)
  tab = screen.tab
  compare(tab, "ada", "ship > bear car frog kite robot train")
  for child in ["milo", "zoe"] { compare(tab, child, "robot > bear car frog kite ship train") }
  (room, dock) = (tab.bounding_box(css(".rankings")), tab.bounding_box(css(".dock")))
  screen.expect_inside(dock)
  boxes = tab.bounding_boxes(css(".child, .cell, .comparison"))
  expect boxes.size == 3 + 21 + 18
  for box in boxes {
    expect max(0.0, room.y) <= box.y and box.y + box.height <= dock.y
  }
}

test "among 63 comparisons, the wrong one comes into sight with its explanation" {
  set_time_limit(120s)
  (width, height) = each(roomy_windows)
  screen = open_screen("fiendish-2", width, height)
  tab = screen.tab
  compare_everything(tab)
  expect not tab.overflows_horizontally(css("html"))
  expect not tab.overflows_horizontally(css(".notebook"))
  tab.click("Hint")
  screen.expect_nudge_in_sight()
  tab.click("Explain")
  expect said(tab) == ["Your note that Zoe likes the kite more than the train is wrong."]
  screen.expect_explanation_in_sight()
  screen.expect_in_sight(css("#comparison-zoe-kite-train.hinted"))
  for end in page_ends {
    screen.ask_from(end)
    screen.expect_explanation_in_sight()
    screen.expect_in_sight(css(".comparison.hinted"))
  }

  tab.click("Rub it out")
  expect tab.count(css(".comparison")) == 62
  screen.expect_in_sight(css(".cell:focus"))
}

test "from the foot of a long list, a hint's clue or its wrong cell comes into sight" {
  set_time_limit(120s)
  (width, height) = each(roomy_windows)
  screen = open_screen("fiendish-2", width, height)
  tab = screen.tab
  compare_everything(tab)
  tab.click("Rub out “Zoe likes the kite more than the train”")
  tab.press("c")
  for _ in 0..2 { screen.ask_from("#comparison-ada-train-robot button") }
  expect said(tab) == ["Your note on Ada's 1st is wrong."]
  screen.expect_explanation_in_sight()
  screen.expect_in_sight(css(".cell.hinted"))
  tab.press("enter")
  screen.ask_from("#comparison-ada-train-robot button")
  screen.expect_nudge_in_sight()
  screen.expect_clue_in_sight()
  screen.ask_from("#comparison-ada-train-robot button")
  screen.expect_explanation_in_sight()
  screen.expect_clue_in_sight()
}

test "Tab brings each of a child's 21 comparisons into sight, and an arrow brings back the cell" {
  set_time_limit(120s)
  (width, height) = each((340, 550), (1280, 560))
  screen = open_screen("fiendish-2", width, height)
  tab = screen.tab
  compare_everything(tab)
  tab.focus(css(cell_at("ada", 1)))

  // The Compare buttons come before and after Ada's list.
  for _ in 0..23 {
    tab.press("tab")
    screen.expect_in_sight(css("tfoot button:focus"))
  }

  expect tab.is_focused("Compare toys for Milo")
  tab.press("shift+tab")
  screen.expect_in_sight(css(".comparison button:focus"))
  tab.press("down")
  screen.expect_in_sight(css("{cell_at("ada", 2)}:focus"))
}

test "in any window, a comparison can be written, and then is in sight" {
  set_time_limit(120s)
  (width, height) = each(roomy_windows)
  screen = open_screen("fiendish-2", width, height)
  tab = screen.tab
  tab.press("m")
  screen.expect_inside(tab.bounding_box(css("dialog")))
  expect not tab.overflows_horizontally(css("dialog"))
  for key in ["s", "t", "enter"] { tab.press(key) }
  screen.expect_in_sight(css("#comparison-ada-ship-train"))
}

test "on a small phone, each bulb can be tapped, and Ada's hint is in sight with its day" {
  screen = open_touch_screen("fiendish-2", 340, 550)
  tab = screen.tab
  for (name, day) in [("Zoe", "Thursday"), ("Milo", "Tuesday"), ("Ada", "Wednesday")] {
    tab.tap("Hint about {name}")
    expect said(tab) == ["Look at {day}, and think about {name}."]
    expect tab.has_text(css(".evidence .hinted"), day)
    screen.expect_nudge_in_sight()
    screen.expect_clue_in_sight()
    expect not tab.overflows_horizontally(css("html"))
  }

  tab.tap("Explain")
  expect tab.texts(css(".conclusions")) == ["Ada's favorite is the kite, ship or train."]
  screen.expect_explanation_in_sight()
}

test "the bulbs fit their columns, whose heads are as tall as they were without them" {
  (width, height) = each(roomy_windows)
  tab = open_screen("fiendish-2", width, height).tab
  for child in ["ada", "milo", "zoe"] {
    head = tab.bounding_box(css("th[data-child={child}]"))
    bulb = tab.bounding_box(css("th[data-child={child}] .bulb"))
    expect head.height.round() == if width <= 736 { 30.0 } else { 38.0 }
    expect bulb.width >= 24.0 and bulb.height >= 24.0
    expect head.x <= tab.bounding_box(css("th[data-child={child}] .face")).x
    expect bulb.x + bulb.width <= head.x + head.width
  }
}

// Of the hints about one child from a blank grid, Fiendish 19 has the longest, and Tricky 5 the
// longest that comes after "No single clue".
test "the longest hints about a child are in sight with their clues, and so are their explanations" {
  set_time_limit(120s)
  (width, height) = each(roomy_windows)
  (slug, name, nth) = each(("fiendish-19", "Zoe", 2), ("tricky-5", "Ada", 6))
  screen = open_screen(slug, width, height)
  tab = screen.tab
  tab.set_reduced_motion(true)
  for _ in 1..nth { follow_hint(tab, button: "Hint about {name}") }
  tab.click("Hint about {name}")
  screen.expect_nudge_in_sight()
  screen.expect_clue_in_sight()
  expect tab.is_visible(css(".stuck")) == (slug == "tricky-5")
  if slug == "tricky-5" { screen.expect_in_sight(css(".stuck")) }
  tab.click("Explain")
  screen.expect_explanation_in_sight()
  screen.expect_clue_in_sight()
  if slug == "tricky-5" { screen.expect_in_sight(css(".stuck")) }
}

test "on a small phone, a long explanation leaves all of its day in sight" {
  set_time_limit(120s)
  screen = open_touch_screen("fiendish-3", 340, 550)
  tab = screen.tab
  compare(tab, "ada", "train > kite, car > ship")
  compare(tab, "milo", "ship > bear")
  put(tab, "ada", 4, "Bear")
  select(tab, "ada", 6)
  tab.click("Not the ship")
  for button in ["Hint about Ada", "Explain"] { tab.tap(button) }
  expect tab.attribute(css(".evidence .hinted"), "aria-label") == "Monday"
  screen.expect_clue_in_sight()
  for child in ["ada", "milo", "zoe"] {
    screen.expect_in_sight(css(".division.hinted [data-child={child}] .crate"))
  }

  expect concluded(tab) == [
    "Ada's favorite is the car or train. Ada's 6th favorite isn't the car or train. "
      + "Ada's least favorite isn't the kite.",
  ]

  screen.expect_in_sight(css(".conclusions"))
  screen.expect_in_sight("Write it in")
}

// Notes on a fiendish puzzle, and the child to ask about. The lists go Ada, Milo, Zoe.
data LongHint { number: Int, about: Child, cells: List<Text>, comparisons: List<Text> }

// The longest explanations that a search of right notes found.
const longest: List<LongHint> = [
  LongHint {
    number: 3,
    about: :ada,
    cells: ["? ? ? b ? bckprt ?", "? ? ? ? ? ? ?", "? ? ? ? ? ? ?"],
    comparisons: ["train > kite, car > ship", "ship > bear", ""],
  },
  LongHint {
    number: 7,
    about: :milo,
    cells: ["? ? ? f ? ? ?", "? ? ? ? bcfprt ? bcfprt", "? ? ? ? ? bcdfpt p"],
    comparisons: ["car > train", "bear > frog, car > frog, duck > bear car", ""],
  },
  LongHint {
    number: 4,
    about: :zoe,
    cells: ["? ? ? bcdfkp ? ? ?", "? ? ? ? ? ? bcdfkp", "? ? ? ? ? bdkps s"],
    comparisons: ["", "", "duck > kite"],
  },
]

fn LongHint.load(self, tab: BrowserTab) {
  id = PuzzleId { level: :fiendish, number: @number }
  var notes = notes_of(set_puzzle(id).toys, @cells[0], @cells[1], @cells[2])
  for at, child in Child.all { write_comparisons(edit notes, child, @comparisons[at]) }
  load_notes(tab, id.slug(), notes)
}

// The reasons start at their top. If their end is cut off, the hint says so until it's scrolled to.
fn Screen.expect_reasons_can_be_read(self) {
  (heading, reasons) = (@tab.bounding_box(css(".hint header")), @tab.bounding_box(css(".reasons")))
  foot = @tab.bounding_box(css(".conclusions")).y
  expect heading.y + heading.height <= reasons.y and reasons.y + 50.0 <= foot
  is_cut_off = reasons.y + reasons.height > foot
  expect @tab.is_visible("Scroll for more") == is_cut_off
  if not is_cut_off { return }

  // They may only scroll where the window has no more than a margin to spare.
  expect @tab.bounding_box(css(".evidence .hinted")).y < 16.0
  @tab.finger_down(css(".reasons"), 100.0, 90.0)
  @tab.finger_move(css(".reasons"), 100.0, -60.0)
  @tab.finger_up()
  expect @tab.bounding_box(css(".reasons")).y + reasons.height <= foot
  expect not @tab.is_visible("Scroll for more")
}

test "from above or below, the longest explanations cover none of their clues" {
  set_time_limit(120s)
  long = each(longest)
  (width, height) = each((340, 550), (340, 600), (375, 553), (736, 550), (737, 550))
  screen = open_touch_screen("fiendish-{long.number}", width, height)
  tab = screen.tab
  tab.set_reduced_motion(true)
  long.load(tab)
  for end in [".masthead button", "tfoot [data-child=zoe] .compare"] {
    tab.tap("Hint about {long.about.label}")
    screen.ask_from(end)
    screen.expect_clue_in_sight()
    for part in [".hint header p", ".conclusions", ".follow"] { screen.expect_in_sight(css(part)) }
    screen.expect_reasons_can_be_read()
    screen.expect_clue_in_sight()
    tab.tap("Dismiss the hint")
    wait(1s)  // A bulb may be in the same place, and a quick second tap there would be ignored.
  }
}

test "the arrows scroll reasons that have the focus, and don't dismiss them" {
  screen = open_screen("fiendish-3", 340, 550)
  tab = screen.tab
  longest[0].load(tab)
  for key in ["shift+h", "shift+h", "shift+tab"] { tab.press(key) }
  expect tab.is_visible("Scroll for more")
  for _ in 0..3 { tab.press("down") }
  expect becomes_true(2s, () => not tab.is_visible("Scroll for more"))
  tab.press("up")
  expect becomes_true(2s, () => tab.is_visible("Scroll for more"))
  screen.expect_in_sight("Write it in")
}

test "on a phone, cells and comparisons come clear of a hint that says no clue adds to a column" {
  set_time_limit(120s)
  screen = open_screen("fiendish-2", each(340, 375), 550)
  tab = screen.tab
  fill(tab, "milo", "Robot Ship Bear Frog Kite Car")
  tab.click("Hint about Milo")
  expect tab.is_visible(css(".stuck")) and tab.is_visible(css(".division.hinted"))
  tab.focus(css(cell_at("milo", 6)))
  for key in List.filled(5, "up") + List.filled(6, "down") + ["tab"] {
    tab.press(key)
    (reached, dock) = (tab.bounding_box(css("table :focus")), tab.bounding_box(css(".dock")))
    expect 0.0 <= reached.y and reached.y + reached.height <= dock.y
  }
}

test "a hint finds a wrong note, and rubs out only that" {
  tab = open_tab("/")
  fill(tab, "milo", "Plane Kite")
  tab.click("Hint")
  expect said(tab) == ["One of your notes on Milo is wrong."]
  tab.click("Explain")
  expect said(tab) == ["Your note on Milo's 2nd is wrong."]
  expect is_hinted(tab, "milo", 2)
  tab.click("Rub it out")
  expect column(tab, "milo") == ["plane", "", "", ""]
}

test "rubbing out a wrong toy uncovers the right crossings-out under it" {
  tab = open_tab("/")
  tab.click("Not the bear")
  tab.click("Not the robot")
  tab.click("Kite")
  explain_hint(tab)
  tab.click("Rub it out")
  expect column(tab, "ada") == ["kite plane", "", "", ""]
}

test "wrong crossings-out all go, even from under a toy, so the right one isn't given away" {
  tab = open_tab("/")
  tab.click("Not the bear")
  tab.click("Not the plane")
  if each(false, true) { tab.click("Kite") }
  explain_hint(tab)
  tab.click("Rub it out")
  expect tab.is_visible("Ada's 1st: blank")
}

// Asks for a hint about a wrong note, rubs that out, and returns what the hint said.
fn rub_out_next(tab: BrowserTab) -> List<Text> {
  tab.click("Hint")
  nudge = said(tab)
  expect tab.count(css(".hinted")) == 0
  tab.click("Explain")
  told = nudge + said(tab) + tab.texts(css(".comparison.hinted .sr-only"))
  tab.click("Rub it out")
  told
}

test "hints take a circle of comparisons apart, one wrong one at a time" {
  tab = open_tab("/")
  compare(tab, "ada", "plane > bear, kite > plane, bear > kite")
  expect compared(tab, "ada") == "bear > kite, kite > plane, plane > bear"
  expect tab.texts(css(".problem"))
    == ["No ranking fits your notes on Ada. Check the comparisons against each other and the grid."]

  expect tab.count(css(".speech[data-child=ada][data-verdict=open]")) == 2
  expect rub_out_next(tab) == [
    "One of your notes on Ada is wrong.",
    "Your note that Ada likes the bear more than the kite is wrong.",
    "Ada likes the bear more than the kite",
  ]

  expect compared(tab, "ada") == "kite > plane, plane > bear" and tab.count(css(".problem")) == 0
  expect rub_out_next(tab)[1] == "Your note that Ada likes the kite more than the plane is wrong."
  expect compared(tab, "ada") == "plane > bear"
  tab.click("Hint")
  expect tab.count(css(".evidence .hinted")) == 1
}

test "a wrong cell is pointed out before a wrong comparison, and each goes alone" {
  tab = open_tab("/")
  for child in ["ada", "zoe"] { compare(tab, child, "robot > kite") }
  put(tab, "zoe", 1, "Kite")
  expect column(tab, "zoe")[0] == "kite"
    and tab.texts(css(".problem")) == [
      "No ranking fits your notes on Zoe. Check the comparisons against each other and the grid.",
    ]

  expect rub_out_next(tab)[1..] == ["Your note on Zoe's 1st is wrong."]
  expect column(tab, "zoe")[0] == ""
  expect compared(tab, "ada") == "robot > kite" and compared(tab, "zoe") == "robot > kite"
  expect rub_out_next(tab)[1..] == [
    "Your note that Ada likes the robot more than the kite is wrong.",
    "Ada likes the robot more than the kite",
  ]

  expect compared(tab, "ada") == "" and compared(tab, "zoe") == "robot > kite"
}

// Follows hints to the finish, and returns their nudges and the remarks that they pointed at.
fn follow_to_the_finish(tab: BrowserTab) -> List<Text> {
  var seen = List<Text>()
  while not tab.is_visible(css(".finish")) {
    tab.click("Hint")
    seen.append(said(tab) + tab.texts(css(".speech.hinted")))
    for button in ["Explain", "Write it in"] { tab.click(button) }
  }

  seen
}

test "no hint is about a child whose cells and comparisons leave one ranking" {
  tab = open_tab("/")
  put(tab, "ada", 1, "Plane")
  put(tab, "ada", 4, "Bear")
  compare(tab, "ada", "kite > robot")
  expect column(tab, "ada") == ["plane", "kite", "robot", "bear"]
  tab.click("Rub out “Ada likes the kite more than the robot”")
  expect column(tab, "ada") == ["plane", "", "", "bear"]
  tab.click("Undo")
  seen = follow_to_the_finish(tab)
  expect seen.any(line => line.contains("Milo")) and not seen.any(line => line.contains("Ada"))
}

test "no hint points at a remark that a comparison has ticked, or writes a comparison" {
  set_time_limit(120s)
  tab = open_tab("/?puzzle=fiendish-2")
  compare(tab, "ada", "bear > car, frog > robot")
  compare(tab, "milo", "car > train")
  compare(tab, "zoe", "ship > car")
  ticked = tab.texts(css(".speech[data-verdict=agrees]"))
  expect ticked == [
    "Ada: I like the bear more than the car.",
    "Ada: I like the frog more than the robot.",
    "Milo: I like the car more than the train.",
    "Zoe: I like the ship more than the car.",
  ]

  seen = follow_to_the_finish(tab)
  expect seen.has("Milo: The car is in my bottom two.") and not seen.any(line => ticked.has(line))
  expect ["ada", "milo", "zoe"].map(child => compared(tab, child))
    == ["bear > car, frog > robot", "car > train", "ship > car"]
}

test "an explanation gives way to the tray when a cell is chosen" {
  tab = open_tab("/")
  tab.click("Hint")
  select(tab, "zoe", 1)
  expect said(tab).size == 1 and tab.is_visible("Kite")
  tab.click("Explain")
  expect not tab.is_visible("Kite")
  select(tab, "zoe", 2)
  expect said(tab) == [] and tab.is_visible("Kite")
}

test "a stopped replay leads to the tray, even if an explanation had covered it" {
  tab = open_tab("/")
  explain_hint(tab)
  tab.click("Replay Monday")
  tab.click("Work on Milo")
  expect said(tab) == [] and tab.texts(css("#tray-title")) == ["Milo's favorite is the…"]
}

test "however a cell is chosen, a nudge stays and an explanation makes way for the tray" {
  tab = open_tab("/")
  tab.click("Hint")
  is_explained = each(false, true)
  if is_explained { tab.click("Explain") }

  // A child's name clicks their 4th, and Ada's is the cell that the explanation has selected.
  way = each("ada", "milo", "zoe", "up", "down", "left", "right", "replay")
  match way {
    "ada" | "milo" | "zoe" => select(tab, way, 4)
    "replay" => {
      tab.click("Replay Monday")
      tab.click("Work on Milo")
    }
    else => tab.press(way)
  }

  expect tab.is_visible(css(".tray"))
  expect said(tab) == if is_explained { [] } else { ["Look at what Ada said."] }
}

test "a hint doesn't follow the player to another puzzle" {
  tab = open_tab("/")
  explain_hint(tab)
  tab.click("Gentle 1, choose another puzzle")
  tab.click("Gentle 2, untouched")
  expect said(tab) == [] and tab.count(css(".hinted")) == 0
}

test "a hint goes for good when another tab changes the notes" {
  (one, other) = (open_tab("/"), open_tab("/"))
  explain_hint(one)
  expect one.count(css(".hinted")) == 2 and not one.is_visible(css(".tray"))
  put(other, "ada", 1, "Plane")
  expect said(one) == [] and one.count(css(".hinted")) == 0 and one.is_visible(css(".tray"))
  other.click("Undo")
  for tab in [one, other] {
    expect tab.is_visible("Ada's 1st: blank") and said(tab) == []
  }
}

test "a hint costs the puzzle its star, unless it's already been solved" {
  tab = open_tab("/")
  is_early = each(true, false)
  if is_early { tab.click("Hint") }
  solve(tab)
  tab.click("Clear all")
  tab.click("Hint")
  tab.click("Gentle 1, choose another puzzle")
  expect tab.is_visible(
    if is_early { "Gentle 1, solved" } else { "Gentle 1, solved without hints" }
  )
}

test "asking twice explains the same hint, and dismissing it changes no notes" {
  tab = open_tab("/")
  tab.click("Hint")
  tab.click("Hint")
  expect said(tab).last() == "Ada's least favorite is the bear." and tab.is_focused("Write it in")
  tab.click("Dismiss the hint")
  expect said(tab) == [] and tab.is_disabled("Undo")
}

test "the first hint of Tricky 2 leaves open the toy that Zoe really took" {
  tab = open_tab("/?puzzle=tricky-2")
  explain_hint(tab)

  // Her pile is the frog and the kite, and she took the kite first.
  expect said(tab) == [
    "Look at Monday, and think about Zoe.",
    "With every toy to choose from, Zoe must have taken the frog or kite. "
      + "With three toys to choose from, Zoe must have taken the frog or kite.",
    "Zoe's favorite is the frog or kite. Zoe's 5th favorite isn't the frog or kite. "
      + "Zoe's least favorite isn't the frog or kite.",
  ]
}

test "the page shows all of each hint, from a blank grid to the finish" {
  set_time_limit(120s)
  id = PuzzleId { level: each(Level.all), number: 2 }
  puzzle = set_puzzle(id)
  toys = puzzle.toys
  tab = open_tab("/?puzzle={id.slug()}")
  var written = Notes.blank(toys.size), lead_in = ""
  while next_hint(puzzle, written) is some(:step(step)) {
    expect not tab.is_visible(css(".finish"))
    explain_hint(tab)
    conclusions =
      step.findings.map(finding => hint_words.conclusion(finding, step.child, toys.size))
    expect said(tab) == [
      hint_words.nudge(step, puzzle),
      hint_words.reasons(step, toys).join(" "),
      lead_in + conclusions.join(" "),
    ]

    expect tab.count(css(".cell.hinted")) == step.findings.size
    for finding in step.findings {
      expect tab.is_visible(css("{cell_at(step.child.name, finding.rank + 1)}.hinted"))
    }

    tab.click("Write it in")
    Hint.step(step).write_in(edit written, puzzle)
    lead_in = "Put that with your notes: "
  }

  expect tab.is_visible(css(".finish"))
}
