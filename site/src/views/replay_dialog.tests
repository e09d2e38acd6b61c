import test_tabs { BrowserTab, css, open_tab, wait }
import ../playing { drawn, fill, load_notes, put, select, solve }
import ../rules/helpers { notes_of, toys_of }
import ../screens { Screen, is_within, open_screen, open_touch_screen }

with test_tabs

fn caption(tab: BrowserTab) -> List<Text> { tab.texts(css(".caption p")) }

// The toys on the rug, and then in Ada's, Milo's and Zoe's crates.
fn stage(tab: BrowserTab) -> List<Text> {
  ["rug", "ada", "milo", "zoe"].map(holder => drawn(tab, ".piece[data-holder={holder}]"))
}

test "a replay plays by itself, and stops at the first pick that isn't settled" {
  tab = open_tab("/")
  fill(tab, "milo", "Plane")
  fill(tab, "zoe", "Plane Robot")
  tab.click("Replay Monday")
  expect caption(tab) == ["Milo goes first."]
  expect stage(tab) == ["bear kite plane robot", "", "", ""]
  wait(1300ms)
  expect caption(tab) == ["Milo takes the plane."]
  wait(1m)
  expect caption(tab) == [
    "Zoe takes the robot.",
    "The replay stops here. Your notes don't say whether Ada takes the bear or kite.",
  ]
  expect stage(tab) == ["bear kite", "", "plane", "robot"]
  expect drawn(tab, ".piece.choice") == "bear kite"
  expect tab.attribute(css("[data-mood=puzzled]"), "data-child") == "ada"
  expect tab.is_disabled("Next pick")
}

test "with no notes, a replay gives nothing away" {
  tab = open_tab("/")
  tab.click("Replay Tuesday")
  wait(1m)
  expect stage(tab) == ["bear kite plane robot", "", "", ""]
  expect drawn(tab, ".piece.choice") == "bear kite plane robot"
}

test "a replay can be paused, stepped both ways and played again" {
  tab = open_tab("/")
  fill(tab, "zoe", "Plane")
  fill(tab, "milo", "Plane Bear Kite")
  tab.click("Replay Wednesday")
  tab.click("Pause")
  wait(1m)
  expect tab.is_disabled("Previous pick")
  for _ in 0..4 { tab.click("Next pick") }
  expect caption(tab)
    == ["Ada gets the robot, the last toy left.", "Those are Wednesday's piles exactly."]
  expect stage(tab) == ["", "robot", "bear kite", "plane"]
  tab.click("Previous pick")
  wait(1m)
  expect caption(tab) == ["Milo takes the kite."]
  tab.click("Play")
  wait(2s)
  tab.click("Again")
  expect stage(tab) == ["bear kite plane robot", "", "", ""]
}

test "a replay follows wrong notes, and says where they stray" {
  tab = open_tab("/")
  fill(tab, "zoe", "Bear")
  fill(tab, "milo", "Plane Bear Kite")
  tab.click("Replay Wednesday")
  tab.click("Next pick")
  expect caption(tab) == ["By your notes, Zoe takes the bear. But on Wednesday it went to Milo!"]
  expect tab.attribute(css("[data-mood=cross]"), "data-child") == "milo"
  tab.click("Play")
  wait(1m)
  expect stage(tab) == ["", "robot", "kite plane", "bear"]
  expect tab.count(css(".piece .cross")) == 2
  expect caption(tab)[1] == "Those aren't Wednesday's piles, so something in your notes is wrong."
}

test "a replay stops at a child whose notes are impossible" {
  tab = open_tab("/")
  for toy in ["bear", "kite", "plane", "robot"] { tab.click("Not the {toy}") }
  tab.click("Replay Tuesday")
  expect caption(tab)[1] == "The replay stops here, since no ranking fits your notes on Ada."
}

test "a replay that stops leads to the cell that would move it on" {
  tab = open_tab("/")
  put(tab, "milo", 1, "Plane")
  put(tab, "zoe", 1, "Plane")
  select(tab, "ada", 4)
  tab.click("Replay Monday")
  wait(2s)
  tab.click("Work on Zoe")
  expect not tab.is_visible(css("dialog"))
  expect tab.is_focused("Zoe's 2nd: blank")
  expect tab.texts(css("#tray-title")) == ["Zoe's 2nd favorite is the…"]
}

test "the row of turns keeps pace with the replay" {
  tab = open_tab("/")
  solve(tab)
  tab.click("Replay Monday")
  tab.click("Next pick")
  expect tab.texts(css("dialog .turns li")) == ["Milo takes the plane", "Zoe", "Ada", "Milo"]
}

test "a replay of seven toys stops at its open pick, and goes to the end once that's settled" {
  tab = open_tab("/?puzzle=fiendish-24")
  fill(tab, "ada", "Robot Duck Ship Kite Frog")
  fill(tab, "zoe", "Robot Duck Bear")
  fill(tab, "milo", "Duck Robot Ship Bear")
  select(tab, "milo", 5)
  tab.click("Not the train")
  tab.click("Replay Monday")
  wait(1m)
  expect stage(tab) == ["frog kite train", "ship", "duck", "bear robot"]
  expect drawn(tab, ".piece.choice") == "frog kite"
  tab.click("Work on Milo")
  tab.click("Kite")
  tab.click("Replay Monday")
  wait(1m)
  expect stage(tab) == ["", "frog ship", "duck kite", "bear robot train"]
  expect caption(tab)
    == ["Zoe gets the train, the last toy left.", "Those are Monday's piles exactly."]
}

test "a replay stays open, and goes back to its start, when another tab clears the notes" {
  (one, other) = (open_tab("/"), open_tab("/"))
  fill(one, "milo", "Plane")
  fill(one, "zoe", "Plane Robot")
  one.click("Replay Monday")
  wait(1m)
  expect caption(one)[0] == "Zoe takes the robot."
  other.click("Clear all")
  expect stage(one) == ["bear kite plane robot", "", "", ""]
  expect caption(one) == [
    "Milo goes first.",
    "The replay stops here. Your notes don't say whether Milo takes the bear, kite, plane or robot.",
  ]

  expect one.is_visible("Work on Milo")
}

const replay_parts = "dialog :is(h2, .stage, .turns, .caption p, button)"

// A part that has to be scrolled to lies outside the dialog's box, which has a border of 2 pixels.
fn Screen.expect_replay_in_sight(self) {
  sheet = @tab.bounding_box(css("dialog"))
  @expect_inside(sheet)
  parts = @tab.bounding_boxes(css(replay_parts))
  expect parts.size >= 8
  for at, part in parts {
    expect is_within(part, sheet, margin: 2.0)
    expect not parts[..at].any(other => other.overlaps(part))
  }
}

test "on a phone held sideways, a replay can be paused, and says in sight why it stopped" {
  screen = open_touch_screen("gentle-1", 844, 390)
  tab = screen.tab
  fill(tab, "milo", "Plane")
  fill(tab, "zoe", "Plane Robot")
  tab.tap("Replay Monday")
  screen.expect_in_sight("Pause")
  screen.expect_replay_in_sight()
  wait(5s)
  expect caption(tab) == [
    "Zoe takes the robot.",
    "The replay stops here. Your notes don't say whether Ada takes the bear or kite.",
  ]

  screen.expect_replay_in_sight()
  for button in ["Close", "Previous pick", "Again", "Work on Ada"] {
    screen.expect_in_sight(button)
  }

  // A test can't point at a button that's disabled.
  screen.expect_inside(tab.bounding_box("Next pick"))
}

test "on a small phone, either way up, a replay that stops at seven toys is all in sight" {
  (width, height) = each((640, 360), (667, 375), (340, 550))
  screen = open_touch_screen("fiendish-2", width, height)
  screen.tab.tap("Replay Monday")
  expect caption(screen.tab)[1]
    == "The replay stops here. Your notes don't say whether Zoe takes the bear, car, frog, kite, robot, ship or train."
  screen.expect_replay_in_sight()
  screen.expect_in_sight("Work on Zoe")
}

// The corners of the two sizes that are promised, and both sides of where the layout changes.
const replay_windows = [
  (340, 550), (639, 550), (640, 360), (640, 543), (640, 544), (844, 390), (1280, 360), (1280, 800),
]

// Wednesday has the longest name, and in Fiendish 2 its turns begin with Ada and then Milo.
test "in any window that's promised, every step of a replay is in sight, whatever it ends with" {
  set_time_limit(120s)
  (ada, others, ending) = each(
    ("? ? ? ? ? ? ?", "? ? ? ? ? ? ?", "whether Ada takes the bear, car, frog, kite, robot, ship"),
    ("r ? ? ? ? ? ?", "? ? ? ? ? ? ?", "whether Milo takes the bear, car, frog, kite, ship or"),
    ("r ? ? ? ? ? ?", "bc bc bc ? ? ? ?", "no ranking fits your notes on Milo"),
    ("r f t k c b s", "t c k f b s r", "Those aren't Wednesday's piles"),
  )

  tab = if each(true, false) {
    open_touch_screen("fiendish-2", 1280, 800).tab
  } else {
    open_screen("fiendish-2", 1280, 800).tab
  }

  tab.set_reduced_motion(true)
  load_notes(tab, "fiendish-2", notes_of(toys_of("bcfkrst"), ada, others, others))
  tab.click("Replay Wednesday")
  loop {
    for (width, height) in replay_windows {
      tab.resize(width, height)
      Screen { tab, width, height }.expect_replay_in_sight()

      // The playroom may shrink to make room, but not so far that its toys are lost.
      expect tab.bounding_boxes(css(".halo")).all(ring => ring.width >= 26.0)
    }

    if tab.is_disabled("Next pick") { break }
    tab.click("Next pick")
  }

  expect tab.has_text(css(".ending"), ending)
}
