import test_tabs { BrowserTab, css, open_blank_tab, open_tab }
import ./playing {
  blank_column, cell_at, column, compare, compare_everything, compared, fill, put, select, solve,
}

with test_tabs

const storage_key = "everyone-took-their-favorite"

fn choose(tab: BrowserTab, puzzle: Str) {
  tab.click(css("nav button[aria-label*=choose]"))
  tab.click(css("dialog a[aria-label^='{puzzle},']"))
}

fn open_puzzle(tab: BrowserTab) -> Text {
  tab.texts(css("nav button[aria-label*=choose]")).join("")
}

test "each puzzle has its own address and notes, and Back returns to the one before" {
  tab = open_tab("/")
  put(tab, "ada", 1, "Kite")
  choose(tab, "Curious 2")
  expect tab.address().ends_with("?puzzle=curious-2") and not tab.is_visible(css("dialog"))
  expect column(tab, "ada") == ["", "", "", "", ""]
  expect tab.is_disabled("Undo")
  tab.back()
  expect open_puzzle(tab) == "Gentle 1"
  expect column(tab, "ada") == ["kite", "", "", ""]
}

test "Undo outlasts a visit to another puzzle, but not a change there" {
  tab = open_tab("/")
  put(tab, "ada", 1, "Plane")
  tab.click("Clear all")
  choose(tab, "Gentle 2")
  tab.back()
  tab.click("Undo")
  expect column(tab, "ada")[0] == "plane"
  tab.click("Clear all")
  tab.forward()
  expect open_puzzle(tab) == "Gentle 2"
  tab.click(css(".tray li:first-child .put"))
  tab.back()
  expect open_puzzle(tab) == "Gentle 1"
  expect tab.is_visible("Ada's 1st: blank") and tab.is_disabled("Undo")
}

test "the page comes back to the last puzzle, with its notes" {
  tab = open_tab("/?puzzle=tricky-5")
  tab.click(css(".tray li:first-child .put"))
  before = column(tab, "ada")
  expect before[0] != ""
  tab.visit("/")
  expect open_puzzle(tab) == "Tricky 5" and column(tab, "ada") == before
  expect tab.address().ends_with("?puzzle=tricky-5")
  tab.click("Tricky 5, choose another puzzle")
  expect tab.is_visible("Tricky 5, started") and tab.is_visible("Tricky 6, untouched")
}

test "the shelf says how large each level is" {
  tab = open_tab("/")
  tab.click("Gentle 1, choose another puzzle")
  expect tab.texts(css("dialog h3")) == [
    "Gentle four toys, three days",
    "Curious five toys, four days",
    "Tricky six toys, four days",
    "Fiendish seven toys, six days",
  ]
}

test "an address that names no puzzle opens the first" {
  expect open_puzzle(open_tab("/?puzzle={each("gentle-0", "tricky-25", "odd", "")}")) == "Gentle 1"
}

test "another puzzle starts at its first cell, even if it lacks the one that was selected" {
  tab = open_tab("/?puzzle=curious-1")
  select(tab, "zoe", 5)
  choose(tab, "Gentle 1")
  tab.click("Kite")
  expect column(tab, "ada") == ["kite", "", "", ""]
}

test "two tabs share notes, and Undo in one never erases the other's" {
  (one, other) = (open_tab("/"), open_tab("/"))
  put(one, "ada", 1, "Plane")
  put(other, "ada", 2, "Kite")
  expect column(one, "ada") == ["plane", "kite", "", ""]
  expect one.is_disabled("Undo")
  put(one, "zoe", 1, "Bear")
  one.click("Undo")
  expect one.is_disabled("Undo") and column(other, "ada") == ["plane", "kite", "", ""]
  choose(other, "Gentle 2")
  expect open_puzzle(one) == "Gentle 1"
}

test "saved notes that are damaged leave a blank grid" {
  tab = open_tab("/")
  fill(tab, "ada", "Plane Kite")
  saved = tab.stored(:unsent, storage_key) else panic("nothing was saved")
  tab.store(
    :unsent,
    storage_key,
    each("\{", saved.replace("kite", "plane"), saved.replace("gentle", "curious")),
  )
  tab.visit("/?puzzle={each("gentle", "curious")}-1")
  expect column(tab, "ada").all(cell => cell == "") and tab.count(css(".cell")) >= 12
}

test "saved comparisons that repeat, reverse each other or name one toy twice are refused" {
  tab = open_tab("/")
  compare(tab, "ada", "kite > robot, plane > bear")
  saved = tab.stored(:unsent, storage_key) else panic("nothing was saved")
  (better, worse) = each(("kite", "robot"), ("robot", "kite"), ("bear", "bear"))
  tab.store(:unsent, storage_key, saved.replace("bear", worse).replace("plane", better))
  tab.reload()
  expect compared(tab, "ada") == "" and tab.count(css(".cell")) == 12
}

test "notes and stars outlast a browser that's killed" {
  tab = open_tab("/")
  before = tab.stored(:local, storage_key)
  solve(tab)

  // A test can't kill its browser, so this undoes the saves that such a browser would lose.
  tab.store(:local, storage_key, before, is_heard: false)
  tab.reload()
  expect column(tab, "ada") == ["plane", "kite", "robot", "bear"]
  tab.click("Gentle 1, choose another puzzle")
  expect tab.is_visible("Gentle 1, solved without hints")
}

test "what an earlier release saved is carried on from" {
  blanks = `{"crossed":[]},{"crossed":[]},{"crossed":[]}`
  milo = `{"placed":"kite","crossed":[]},` + blanks
  zoe = `{"crossed":["bear"]},` + blanks
  tab = open_blank_tab()
  tab.store(
    :local,
    storage_key,
    `{"last_opened":"gentle-1","attempts":{"tricky-5":{"was_solved":true,"had_hints":true},`
      + `"gentle-1":{"notes":{"cells":{"ada":[{"crossed":[]},`
      + blanks
      + `],"milo":[`
      + milo
      + `],"zoe":[`
      + zoe
      + `]}},"was_solved":false,"had_hints":false}}}`,
  )
  tab.visit("/")
  put(tab, "milo", 2, "Bear")
  tab.reload()
  expect column(tab, "milo") == ["kite", "bear", "", ""]
  expect column(tab, "zoe") == ["kite plane robot", "", "", ""]
  tab.click("Clear all")
  tab.reload()
  expect column(tab, "milo") == blank_column
  tab.click("Gentle 1, choose another puzzle")
  expect tab.is_visible("Tricky 5, solved")
}

test "a save from before there were comparisons opens with its notes and stars, and takes some" {
  blanks = `,{"crossed":[]}`.repeat(6)
  cells = `"ada":[{"placed":"ship","crossed":["car"]}`
    + blanks
    + `],"milo":[{"crossed":["bear","car","frog","kite","train"]}`
    + blanks
    + `],"zoe":[{"placed":"robot","crossed":[]}`
    + blanks
  tab = open_tab("/")
  tab.store(
    :unsent,
    storage_key,
    `{"last_opened":"fiendish-2","attempts":{"gentle-1":{"was_solved":true,"had_hints":false},`
      + `"fiendish-2":{"notes":{"cells":{`
      + cells
      + `]}},"was_solved":false,"had_hints":false}}}`,
  )

  tab.visit("/")
  expect tab.count(css(".comparison")) == 0
  compare(tab, "milo", "car > train")
  tab.reload()
  expect ["ada", "milo", "zoe"].map(child => column(tab, child)[0])
    == ["ship", "robot ship", "robot"]
  expect compared(tab, "milo") == "car > train"
  tab.click("Fiendish 2, choose another puzzle")
  expect tab.is_visible("Gentle 1, solved without hints") and tab.is_visible("Fiendish 2, started")
}

test "two tabs share comparisons, and one that's writing keeps what the other wrote meanwhile" {
  (one, other) = (open_tab("/"), open_tab("/"))
  for target in ["Compare toys for Ada", css("#better-kite"), css("#worse-robot")] {
    one.click(target)
  }

  compare(other, "ada", "robot > kite bear")
  one.click("Write it down")
  expect compared(other, "ada") == "kite > robot, robot > bear" and other.is_disabled("Undo")
  choose(other, "Gentle 2")
  expect compared(other, "ada") == ""
}

test "play goes on when the browser can't save" {
  tab = open_tab("/")
  tab.set_storage_full(true)
  fill(tab, "ada", "Plane Kite")
  tab.click("Undo")
  expect column(tab, "ada") == ["plane", "", "", ""]
}

test "the largest puzzle fits a small phone, a tablet and a laptop" {
  tab = open_tab("/?puzzle=fiendish-1")
  for width in [340, 768, 1040] {
    tab.resize(width, 700)
    expect not tab.overflows_horizontally(css("html"))
    expect not tab.overflows_horizontally(css(".notebook"))
    expect not tab.overflows_horizontally(css("#division-2"))
  }
}

test "on a small laptop, the last row can be seen while it's written in" {
  tab = open_tab("/?puzzle=fiendish-1")
  tab.resize(1280, 560)
  tab.focus("Ada's 1st: blank")
  for _ in 1..7 { tab.press("down") }
  cell = tab.bounding_box("Ada's 7th: blank")
  expect cell.y + cell.height <= tab.bounding_box(css(".dock")).y
}

const windows = [(340, 560), (375, 667), (667, 375), (844, 390), (768, 1024), (1366, 620)]

test "in any window, the cell that the arrows reach is in sight, and so are the tools" {
  set_time_limit(120s)
  tab = open_tab("/?puzzle={each("gentle", "fiendish")}-1")
  (width, height) = each(windows)
  tab.resize(width, height)

  // A nudge makes the tray taller.
  if each(false, true) { tab.press("h") }
  tab.focus("Ada's 1st: blank")
  rows = tab.count(css("tbody tr"))
  for key in List.filled(rows - 1, "down") + List.filled(rows - 1, "up") {
    tab.press(key)
    (cell, dock) = (tab.bounding_box(css(".cell:focus")), tab.bounding_box(css(".dock")))
    expect max(0.0, tab.bounding_box(css(".rankings")).y) <= cell.y
    expect cell.y + cell.height <= dock.y
    expect dock.y + dock.height <= F64(height) + 1.0
  }
}

test "on a small phone, each cell comes clear of the message about comparisons" {
  set_time_limit(120s)
  tab = open_tab("/?puzzle=fiendish-2")
  tab.resize(340, 550)
  compare_everything(tab)
  tab.focus(css(cell_at("ada", 1)))
  tab.press("c")
  expect tab.has_text(css(".problem"), "Check the comparisons")
  for key in List.filled(6, "down") + List.filled(6, "up") {
    tab.press(key)
    (cell, dock) = (tab.bounding_box(css(".cell:focus")), tab.bounding_box(css(".dock")))
    expect 0.0 <= cell.y and cell.y + cell.height <= dock.y and dock.y + dock.height <= 551.0
  }
}

test "no run of clicks, keys and reloads breaks the page" {
  set_time_limit(120s)
  simulate(only: [], () => open_tab("/").run_random_steps(40))
}
