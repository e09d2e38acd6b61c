// Steps that the page's tests share. Most play the first gentle puzzle, whose answer is:
//   Ada:  plane, kite, robot, bear
//   Milo: plane, bear, kite, robot
//   Zoe:  plane, robot, bear, kite
import json
import test_tabs { BrowserTab, css }
import ./rules/cast { Child }
import ./rules/helpers { toys_of, writings_of }
import ./rules/notes { Notes }

pub const blank_column: List<Text> = ["", "", "", ""]

// This is written out again here, so that the tests fail if the page ever saves under another key.
pub const storage_key = "everyone-took-their-favorite"

// Opens a puzzle, such as "Gentle 2", from the shelf.
pub fn choose(tab: BrowserTab, puzzle: Str) {
  tab.click(css("nav button[aria-label*=choose]"))
  tab.click(css("dialog a[aria-label^='{puzzle},']"))
}

// The title of the puzzle that's open.
pub fn puzzle_shown(tab: BrowserTab) -> Text {
  tab.texts(css("nav button[aria-label*=choose]")).join("")
}

// A cell's selector. In all of the page's tests a rank counts from 1, as it does on the page.
pub fn cell_at(child: Str, rank: Int) -> Text { "#cell-{child}-{rank - 1}" }

pub fn select(tab: BrowserTab, child: Str, rank: Int) { tab.click(css(cell_at(child, rank))) }

// Whether this is the one cell that's selected.
pub fn is_selected(tab: BrowserTab, child: Str, rank: Int) -> Bool {
  is_only_cell(tab, "[aria-pressed=true]", child, rank)
}

// Whether this is the one cell that an explanation marks.
pub fn is_hinted(tab: BrowserTab, child: Str, rank: Int) -> Bool {
  is_only_cell(tab, ".hinted", child, rank)
}

fn is_only_cell(tab: BrowserTab, state: Str, child: Str, rank: Int) -> Bool {
  tab.attribute(css(".cell{state}"), "id") is some(id) and "#{id}" == cell_at(child, rank)
}

pub fn put(tab: BrowserTab, child: Str, rank: Int, toy: Str) {
  select(tab, child, rank)
  tab.click(toy)
}

// Fills a child's column from the top, from a list such as "Plane Kite".
pub fn fill(tab: BrowserTab, child: Str, toys: Str) {
  for at, toy in toys.words().list() { put(tab, child, at + 1, toy) }
}

// The toys that are drawn inside an element, as in "bear kite".
pub fn drawn(tab: BrowserTab, selector: Str) -> Text {
  toys = ["bear", "car", "duck", "frog", "kite", "plane", "robot", "ship", "train"]
  toys
    .filter(toy => tab.count(css("{selector} use[href='#toy-{toy}']")) > 0)
    .map(toy => Text(toy))
    .join(" ")
}

// What's drawn in each cell of a child's column.
pub fn column(tab: BrowserTab, child: Str) -> List<Text> {
  List.filled_by(tab.count(css("tbody tr")), at => drawn(tab, cell_at(child, at + 1)))
}

pub fn solve(tab: BrowserTab) {
  fill(tab, "ada", "Plane Kite Robot")
  fill(tab, "milo", "Plane Bear Kite")
  fill(tab, "zoe", "Plane Robot Bear")
}

// A day's turns, as its card replays them. Monday is 0.
pub fn turns(tab: BrowserTab, day: Int) -> List<Text> {
  tab.texts(css("#division-{day} .turns li"))
}

// The verdicts on each "division", or on each "remark", in the order that they're shown.
pub fn verdicts(tab: BrowserTab, kind: Str) -> List<Text> {
  List.filled_by(tab.count(css("[id^={kind}-]")), at => {
    tab.attribute(css("#{kind}-{at}:nth-child({at + 1})"), "data-verdict") else ""
  })
}

// The paragraphs of the hint that's shown.
pub fn said(tab: BrowserTab) -> List<Text> { tab.texts(css(".hint p")) }

// What the hint that's explained concludes, without its lead-in.
pub fn concluded(tab: BrowserTab) -> List<Text> { tab.texts(css(".conclusions b")) }

// `button` is Hint, or a bulb such as "Hint about Ada".
pub fn explain_hint(tab: BrowserTab, button: Str = "Hint") {
  tab.click(button)
  tab.click("Explain")
}

pub fn follow_hint(tab: BrowserTab, button: Str = "Hint") {
  explain_hint(tab, button: button)
  tab.click("Write it in")
}

// Does by the Compare dialog what `write_comparisons` does to notes.
pub fn compare(tab: BrowserTab, child: Str, writings: Str) {
  for (better, others) in writings_of(writings) {
    tab.click(css("tfoot [data-child={child}] .compare"))
    tab.click(css("#better-{better.name}"))
    for toy in others { tab.click(css("#worse-{toy.name}")) }
    tab.click("Write it down")
  }
}

// The comparisons that are drawn under a child's column, as in "kite > robot, plane > bear".
pub fn compared(tab: BrowserTab, child: Str) -> Text {
  chips = "tfoot [data-child={child}] .comparison"
  pairs = List.filled_by(tab.count(css(chips)), at => {
    chip = "{chips}:nth-child({at + 1})"
    "{drawn(tab, "{chip} .better:first-child")} > {drawn(tab, "{chip} .worse")}"
  })

  pairs.join(", ")
}

// Replaces a puzzle's notes as a save would, for when clicks would take too long.
pub fn load_notes(tab: BrowserTab, slug: Str, notes: Notes) {
  saved = `{"attempts":{"` + slug + `":{"notes":` + json.encode(notes) + `}}}`
  tab.store(:unsent, storage_key, saved)
}

// Gives each child in Fiendish 2 all 21 comparisons.
// They're right, except that Zoe has the kite over the train.
pub fn compare_everything(tab: BrowserTab) {
  var notes = Notes.blank(7)
  for child in Child.all {
    ranking = toys_of(["sbcktfr", "rsbfkct", "rbscfkt"][Int(child)])
    for rank, toy in ranking { notes.compare(child, toy, ranking[rank + 1..]) }
  }

  load_notes(tab, "fiendish-2", notes)
  expect tab.count(css(".comparison")) == 63
}
