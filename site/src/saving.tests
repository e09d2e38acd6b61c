// What the browser remembers, across reloads, tabs and releases.
import test_tabs { css, open_blank_tab, open_tab }
import ./playing {
  blank_column, choose, column, compare, compared, fill, put, puzzle_shown, solve, storage_key,
}

with test_tabs

test "the page comes back to the last puzzle, with its notes" {
  tab = open_tab("/?puzzle=tricky-5")
  tab.click(css(".tray li:first-child .put"))
  before = column(tab, "ada")
  expect before[0] != ""
  tab.visit("/")
  expect puzzle_shown(tab) == "Tricky 5" and column(tab, "ada") == before
  expect tab.address().ends_with("?puzzle=tricky-5")
  tab.click("Tricky 5, choose another puzzle")
  expect tab.is_visible("Tricky 5, started") and tab.is_visible("Tricky 6, untouched")
}

test "two tabs share notes, and Undo in one never erases the other's" {
  (one, other) = (open_tab("/"), open_tab("/"))
  put(one, "ada", 1, "Plane")
  put(other, "ada", 2, "Kite")
  expect column(one, "ada") == ["plane", "kite", "", ""]
  expect one.is_disabled("Undo")
  put(one, "zoe", 1, "Bear")
  one.click("Undo")
  expect one.is_disabled("Undo") and column(other, "ada") == ["plane", "kite", "", ""]
  choose(other, "Gentle 2")
  expect puzzle_shown(one) == "Gentle 1"
}

test "saved notes that are damaged leave a blank grid" {
  tab = open_tab("/")
  fill(tab, "ada", "Plane Kite")
  saved = tab.stored(:unsent, storage_key) else panic("nothing was saved")
  tab.store(
    :unsent,
    storage_key,
    each("\{", saved.replace("kite", "plane"), saved.replace("gentle", "curious")),
  )
  tab.visit("/?puzzle={each("gentle", "curious")}-1")
  expect column(tab, "ada").all(cell => cell == "") and tab.count(css(".cell")) >= 12
}

test "saved comparisons that repeat, reverse each other or name one toy twice are refused" {
  tab = open_tab("/")
  compare(tab, "ada", "kite > robot, plane > bear")
  saved = tab.stored(:unsent, storage_key) else panic("nothing was saved")
  (better, worse) = each(("kite", "robot"), ("robot", "kite"), ("bear", "bear"))
  tab.store(:unsent, storage_key, saved.replace("bear", worse).replace("plane", better))
  tab.reload()
  expect compared(tab, "ada") == "" and tab.count(css(".cell")) == 12
}

test "notes and stars outlast a browser that's killed" {
  tab = open_tab("/")
  before = tab.stored(:local, storage_key)
  solve(tab)

  // A test can't kill its browser, so this undoes the saves that such a browser would lose.
  tab.store(:local, storage_key, before, is_heard: false)
  tab.reload()
  expect column(tab, "ada") == ["plane", "kite", "robot", "bear"]
  tab.click("Gentle 1, choose another puzzle")
  expect tab.is_visible("Gentle 1, solved without hints")
}

test "what an earlier release saved is carried on from" {
  blanks = `{"crossed":[]},{"crossed":[]},{"crossed":[]}`
  milo = `{"placed":"kite","crossed":[]},` + blanks
  zoe = `{"crossed":["bear"]},` + blanks
  tab = open_blank_tab()
  tab.store(
    :local,
    storage_key,
    `{"last_opened":"gentle-1","attempts":{"tricky-5":{"was_solved":true,"had_hints":true},`
      + `"gentle-1":{"notes":{"cells":{"ada":[{"crossed":[]},`
      + blanks
      + `],"milo":[`
      + milo
      + `],"zoe":[`
      + zoe
      + `]}},"was_solved":false,"had_hints":false}}}`,
  )
  tab.visit("/")
  put(tab, "milo", 2, "Bear")
  tab.reload()
  expect column(tab, "milo") == ["kite", "bear", "", ""]
  expect column(tab, "zoe") == ["kite plane robot", "", "", ""]
  tab.click("Clear all")
  tab.reload()
  expect column(tab, "milo") == blank_column
  tab.click("Gentle 1, choose another puzzle")
  expect tab.is_visible("Tricky 5, solved")
}

test "a save from before there were comparisons opens with its notes and stars, and takes some" {
  blanks = `,{"crossed":[]}`.repeat(6)
  cells = `"ada":[{"placed":"ship","crossed":["car"]}`
    + blanks
    + `],"milo":[{"crossed":["bear","car","frog","kite","train"]}`
    + blanks
    + `],"zoe":[{"placed":"robot","crossed":[]}`
    + blanks
  tab = open_tab("/")
  tab.store(
    :unsent,
    storage_key,
    `{"last_opened":"fiendish-2","attempts":{"gentle-1":{"was_solved":true,"had_hints":false},`
      + `"fiendish-2":{"notes":{"cells":{`
      + cells
      + `]}},"was_solved":false,"had_hints":false}}}`,
  )

  tab.visit("/")
  expect tab.count(css(".comparison")) == 0
  compare(tab, "milo", "car > train")
  tab.reload()
  expect ["ada", "milo", "zoe"].map(child => column(tab, child)[0])
    == ["ship", "robot ship", "robot"]
  expect compared(tab, "milo") == "car > train"
  tab.click("Fiendish 2, choose another puzzle")
  expect tab.is_visible("Gentle 1, solved without hints") and tab.is_visible("Fiendish 2, started")
}

test "two tabs share comparisons, and one that's writing keeps what the other wrote meanwhile" {
  (one, other) = (open_tab("/"), open_tab("/"))
  for target in ["Compare toys for Ada", css("#better-kite"), css("#worse-robot")] {
    one.click(target)
  }

  compare(other, "ada", "robot > kite bear")
  one.click("Write it down")
  expect compared(other, "ada") == "kite > robot, robot > bear" and other.is_disabled("Undo")
  choose(other, "Gentle 2")
  expect compared(other, "ada") == ""
}

test "play goes on when the browser can't save" {
  tab = open_tab("/")
  tab.set_storage_full(true)
  fill(tab, "ada", "Plane Kite")
  tab.click("Undo")
  expect column(tab, "ada") == ["plane", "", "", ""]
}
