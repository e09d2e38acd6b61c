import random
import test_tabs { BrowserTab, css, open_tab }
import ./playing {
  cell_at, column, compared, concluded, is_hinted, is_selected, load_notes, put, said, select,
  solve,
}
import ./rules/cast { Child }
import ./rules/helpers { scribbled_all_over }
import ./rules/setter { set_puzzle }
import ./rules/shelf { Level, PuzzleId }

with test_tabs

fn press_all(tab: BrowserTab, presses: Str) {
  for key in presses.words() { tab.press(key) }
}

test "a puzzle can be solved by the keyboard alone" {
  tab = open_tab("/")
  tab.focus("Ada's 1st: blank")
  press_all(tab, "left up p down k down r right k up b up p right right p down r")
  expect tab.is_focused("Zoe's 2nd: the robot") and not tab.is_visible(css(".finish"))
  press_all(tab, "down b")
  expect tab.is_visible(css(".finish"))
}

test "the keys cross out, erase, undo, redo and ask for a hint" {
  tab = open_tab("/")
  press_all(tab, "shift+b k backspace")
  expect column(tab, "ada")[0] == "kite plane robot"
  tab.press("ctrl+z")
  expect column(tab, "ada")[0] == "kite"
  tab.press("ctrl+shift+z")
  expect column(tab, "ada")[0] == "kite plane robot"
  tab.press("h")
  expect tab.is_visible(css(".hint"))
}

test "holding H gives only a nudge" {
  tab = open_tab("/")
  tab.key_down("h")
  tab.key_repeat("h")
  tab.key_up("h")
  expect said(tab) == ["Look at what Ada said."]
}

test "Shift+H asks about the selected cell's child, and a second press explains" {
  tab = open_tab("/")
  tab.press("p")
  select(tab, "milo", 3)
  tab.press("shift+h")
  expect said(tab) == ["Look at Monday, and think about Milo."]
  tab.press("shift+h")
  expect concluded(tab) == ["Milo's favorite is the plane."]
  tab.press("enter")
  expect column(tab, "milo") == ["plane", "", "", ""]
}

test "Shift+H says when no clue adds to the child's column" {
  tab = open_tab("/")
  select(tab, "milo", 1)
  for _ in 0..3 { press_all(tab, "shift+h shift+h enter") }
  tab.press("shift+h")
  expect said(tab) == ["No single clue adds to Milo's column just now.", "Look at what Ada said."]
}

fn selected(tab: BrowserTab) -> Text? { tab.attribute(css(".cell[aria-pressed=true]"), "id") }

const no_clue_for_milo = "No single clue adds to Milo's column just now."

test "Shift+H stays with Milo through three hints about the others, and comes back to his column" {
  tab = open_tab("/")
  select(tab, "milo", 1)
  for _ in 0..3 {
    press_all(tab, "shift+h shift+h")
    expect tab.has_text(css(".hint header"), "think about Milo.")
    tab.press("enter")
  }

  expect is_selected(tab, "milo", 3)
  for (conclusion, child, rank) in [
    ("Ada's least favorite is the bear.", "ada", 4),
    ("Zoe's least favorite is the kite.", "zoe", 4),
    ("Ada's favorite is the plane.", "ada", 1),
  ] {
    press_all(tab, "shift+h shift+h")
    expect tab.texts(css(".stuck, .conclusions b")) == [no_clue_for_milo, conclusion]
    expect is_hinted(tab, child, rank) and is_selected(tab, "milo", 3)
    tab.press("enter")
    expect is_selected(tab, "milo", 3) and tab.is_focused(css(cell_at("milo", 3)))
  }

  press_all(tab, "shift+h shift+h")
  expect tab.texts(css(".stuck, .hint header p, .conclusions b"))
    == ["Look at Monday, and think about Milo.", "Milo's favorite is the plane."]
  expect is_selected(tab, "milo", 1)
}

test "rubbing out another child's wrong note, which Shift+H led to, leaves the selected cell" {
  tab = open_tab("/")
  select(tab, "milo", 1)
  for _ in 0..3 { press_all(tab, "shift+h shift+h enter") }
  put(tab, "zoe", 1, "Kite")
  select(tab, "milo", 2)
  press_all(tab, "shift+h shift+h")
  expect said(tab) == [no_clue_for_milo, "Your note on Zoe's 1st is wrong."]
  tab.click("Rub it out")
  expect tab.is_visible("Zoe's 1st: blank") and is_selected(tab, "milo", 2)
  tab.press("shift+h")
  expect said(tab) == [no_clue_for_milo, "Look at what Ada said."]
}

test "H selects the cell that its hint is about, whoever's was selected" {
  tab = open_tab("/")
  select(tab, "milo", 2)
  press_all(tab, "h h")
  expect is_selected(tab, "ada", 4)
}

test "from random notes, following Shift+H to the finish never leaves the child who was chosen" {
  set_time_limit(120s)
  (id, child) = (PuzzleId { level: each(Level.all), number: 1 }, each(Child.all))
  seed = u64(3 * Int(id.level) + Int(child))
  var rng = random.new(seed)
  tab = open_tab("/?puzzle={id.slug()}")
  load_notes(tab, id.slug(), scribbled_all_over(set_puzzle(id), seed))
  select(tab, child.name, 2)
  while not tab.is_visible(css(".finish")) {
    before = selected(tab)
    tab.press("shift+h")
    expect selected(tab) == before
    stays = tab.is_visible(css(".stuck"))

    // Every way of explaining it has to do the same.
    way = ["shift+h", "h", "Explain", "Hint", "Hint about {child.label}"][rng.below(5)]
    if way.ends_with("h") { tab.press(way) } else { tab.click(way) }
    if stays or tab.count(css(".cell.hinted")) == 0 {
      expect selected(tab) == before
    } else {
      expect tab.count(css(".cell.hinted[aria-pressed=true]")) == 1
    }

    explained = selected(tab)
    tab.press("enter")
    expect selected(tab) == explained
    expect tab.count(css("[data-child={child.name}] .cell[aria-pressed=true]")) == 1
  }
}

test "a key that's held does just what one press does, apart from Undo and Redo" {
  (pressed, held) = (open_tab("/"), open_tab("/", browser: "other"))
  for tab in [pressed, held] { press_all(tab, "shift+b r") }
  with_shift = each(false, true)
  name = each("b", "k", "p", "r", "backspace", "h")
  pressed.press(if with_shift { "shift+{name}" } else { name })
  if with_shift { held.key_down("shift") }
  held.key_down(name)
  held.key_repeat(name)
  expect held.screen() == pressed.screen()
}

test "holding Undo or Redo goes on through the changes" {
  tab = open_tab("/")
  press_all(tab, "b k p")
  tab.key_down("ctrl")
  tab.key_down("z")
  tab.key_repeat("z")
  tab.key_up("z")
  expect column(tab, "ada")[0] == "bear"
  tab.key_down("shift")
  tab.key_down("z")
  tab.key_repeat("z")
  expect column(tab, "ada")[0] == "plane"
}

test "asking yet again keeps the explanation" {
  tab = open_tab("/")
  press_all(tab, "h h h")
  expect tab.is_focused("Write it in")
}

test "a key does nothing for a toy that isn't in the puzzle, or from inside a replay" {
  tab = open_tab("/")
  tab.press("d")
  tab.click("Replay Monday")
  press_all(tab, "k escape")
  expect tab.is_disabled("Undo") and not tab.is_visible(css("dialog"))
}

test "the guide says what a tick and a cross mean, since no key shows their tips" {
  expect open_tab("/").has_text(css(".guide"), "A tick on a clue means that your notes agree")
}

test "a tip that the keyboard can't reach says nothing that isn't also written on the page" {
  tab = open_tab("/")
  press_all(tab, "k")
  select(tab, "zoe", 2)
  press_all(tab, "k")
  expect tab.is_visible(css(".agrees")) and tab.is_visible(css(".clashes"))

  written = tab.texts(css(".guide p, thead th")).join(" ").lower_ascii()
  tips = ["Ada", "Milo", "Zoe", "Your notes agree", "Your notes disagree"]
  explained = tips.filter(tip => written.contains(tip.lower_ascii()))
  expect tab.count(css("[data-tip]:not(button)"))
    == explained.sum(tip => tab.count(css("[data-tip='{tip}']")))
}

test "a stray key doesn't spoil a solved grid" {
  tab = open_tab("/")
  solve(tab)
  select(tab, "ada", 1)
  press_all(tab, "k shift+p backspace h shift+h m")
  expect tab.is_visible(css(".finish")) and not tab.is_visible(css("dialog"))
}

test "the arrows reach the last cell of the largest grid, and stop there" {
  tab = open_tab("/?puzzle=fiendish-24")
  tab.focus("Ada's 1st: blank")
  press_all(tab, "down down down down down down down right right right")
  expect tab.is_focused("Zoe's 7th: blank")
}

test "an arrow moves no selection with Ctrl or Alt, or from outside the notebook" {
  tab = open_tab("/")
  select(tab, "milo", 2)
  for key in ["ctrl+down", "alt+down", "ctrl+right"] {
    tab.press(key)
    expect is_selected(tab, "milo", 2)
  }

  tab.focus("Replay Monday")
  tab.press("down")
  expect is_selected(tab, "milo", 2)
  tab.press("b")
  expect column(tab, "milo") == ["", "bear", "", ""]
}

test "a key can't make a mark that wouldn't be seen" {
  tab = open_tab("/")
  tab.press("k")
  select(tab, "ada", 2)
  tab.press("shift+k")
  expect tab.is_visible("Ada's 2nd: blank")
}

test "several comparisons are written in one go, by their initials or by Tab and Space" {
  tab = open_tab("/")
  tab.focus("Ada's 1st: blank")
  tab.press("right")
  press_all(
    tab,
    each(
      "m p b k r enter",
      "m k k p r b r r k enter",
      "tab tab enter right right tab space tab space tab space tab enter",
    ),
  )

  expect compared(tab, "milo") == "plane > bear, plane > kite, plane > robot"
  expect tab.is_visible("Milo's 1st: the plane, by elimination") and tab.count(css(".placed")) == 0
  tab.press("ctrl+z")
  expect compared(tab, "milo") == "" and tab.is_disabled("Undo")
}

test "Enter writes no comparison until two toys are chosen, and Escape none at all" {
  tab = open_tab("/")
  tab.focus("Ada's 1st: blank")
  press_all(tab, "m enter k enter h")
  expect tab.is_visible(css("dialog"))
  press_all(tab, "r escape")
  expect tab.is_focused("Ada's 1st: blank") and tab.is_disabled("Undo")
  expect not tab.is_visible(css(".hint"))
}

test "an initial that's held ticks its toy once" {
  tab = open_tab("/")
  press_all(tab, "m k")
  tab.key_down("r")
  tab.key_repeat("r")
  tab.key_up("r")
  tab.press("enter")
  expect compared(tab, "ada") == "kite > robot"
}

test "Tab and Enter rub out one comparison, and the other keys keep their jobs there" {
  tab = open_tab("/")
  tab.focus("Ada's 1st: blank")
  press_all(tab, "m p b k r enter tab tab tab")
  expect tab.is_focused("Rub out “Ada likes the plane more than the kite”")
  press_all(tab, "k backspace enter enter")
  expect compared(tab, "ada") == "plane > bear, plane > robot"
  press_all(tab, "down r")
  expect tab.is_focused("Ada's 2nd: the robot")
}

test "the guide says how to write a comparison and rub it out" {
  tab = open_tab("/")
  tab.click("Keyboard")
  for words in ["Use Compare", "Choose a comparison to rub it out.", "To compare toys, press M"] {
    expect tab.has_text(css(".guide"), words)
  }
}
