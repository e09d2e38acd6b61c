import test_tabs { css, open_tab }
import ../playing { blank_column, column, fill, follow_hint, put, select, solve }

with test_tabs

test "the right rankings finish the puzzle, and show how fair each day was" {
  tab = open_tab("/")
  expect tab.count(css(".points")) == 0
  solve(tab)
  expect tab.count(css(".verdict.agrees")) == 6

  // The gaps are 4 on Monday, 1 on Tuesday and 3 on Wednesday.
  expect tab.texts(css(".points"))
    == ["3 pts", "7 pts", "3 pts", "4 pts", "3 pts", "4 pts", "2 pts", "5 pts", "4 pts"]
  expect tab.texts(css(".finish p")) == [
    "Count 4 points for a favorite, down to 1 for a least favorite, and the piles came out most even on Tuesday.",
  ]
  tab.click("On to Gentle 2")
  expect column(tab, "ada") == blank_column and not tab.is_visible(css(".finish"))
}

test "the most even day goes by the luckiest and the unluckiest child" {
  tab = open_tab("/?puzzle=curious-1")
  fill(tab, "ada", "Plane Robot Car Ship")
  fill(tab, "milo", "Robot Plane Car Duck")
  fill(tab, "zoe", "Plane Duck Ship Robot")

  // The gaps are 6, 3, 3 and 1. The top two children are as close on Tuesday and Wednesday.
  expect tab.texts(css(".points"))
    == [6, 3, 9, 8, 5, 7, 5, 8, 7, 6, 5, 5].map(score => "{score} pts")
  expect tab.texts(css(".finish p")) == [
    "Count 5 points for a favorite, down to 1 for a least favorite, and the piles came out most even on Thursday.",
  ]
}

test "rankings that give every pile but deny a remark don't finish it" {
  tab = open_tab("/")
  fill(tab, "ada", "Plane Robot Kite")
  fill(tab, "milo", "Plane Bear Kite")
  fill(tab, "zoe", "Plane Robot Bear")
  expect not tab.is_visible(css(".finish"))
  expect tab.texts(css(".problem"))
    == ["Every rank is filled, but not rightly. Look for the clues with a red cross."]
  expect tab.count(css(".division .verdict.agrees")) == 3
  expect tab.texts(css(".speech[data-verdict=clashes] p"))
    == ["Ada: I like the kite more than the robot."]
  put(tab, "ada", 2, "Kite")
  put(tab, "ada", 3, "Robot")
  expect tab.is_visible(css(".finish")) and not tab.is_visible(css(".problem"))
}

test "a solved puzzle can be played again, and stays solved on the shelf" {
  tab = open_tab("/")
  solve(tab)
  tab.reload()
  expect tab.is_visible(css(".finish"))
  tab.click("Clear all")
  expect not tab.is_visible(css(".finish"))
  tab.click("Gentle 1, choose another puzzle")
  expect tab.texts(css("a[data-standing=starred]")) == ["1"]
}

test "days that are as even as each other are all named" {
  tab = open_tab("/?puzzle=gentle-8")
  fill(tab, "ada", "Kite Plane Train")
  fill(tab, "milo", "Kite Train Robot")
  fill(tab, "zoe", "Plane Robot Train")

  // The gaps are 4, 1 and 1.
  expect tab.texts(css(".finish b")) == ["Tuesday and Wednesday"]
}

test "a grid is full only when each child has one ranking, and a wrong one earns nothing" {
  tab = open_tab("/")
  fill(tab, "ada", "Plane Robot Kite")
  fill(tab, "milo", "Plane Bear Kite")
  fill(tab, "zoe", "Plane Robot")
  expect tab.texts(css(".problem")) == []
  put(tab, "zoe", 3, "Bear")
  expect tab.texts(css(".problem"))[0].starts_with("Every rank is filled")
  select(tab, "zoe", 4)
  tab.click("Not the kite")
  expect tab.texts(css(".problem"))[0].starts_with("No ranking fits your notes on Zoe.")
  tab.click("Gentle 1, choose another puzzle")
  expect tab.is_visible("Gentle 1, started")
}

test "a level's last puzzle leads on to the next level's first" {
  tab = open_tab("/?puzzle=gentle-24")
  fill(tab, "ada", "Duck Bear Car Plane")
  fill(tab, "milo", "Bear Duck Plane Car")
  fill(tab, "zoe", "Duck Car Plane")
  expect tab.texts(css(".finish b")) == ["Tuesday"]
  tab.click("On to Curious 1")
  expect tab.address().ends_with("?puzzle=curious-1") and column(tab, "ada") == ["", "", "", "", ""]
  expect tab.title() == "Curious 1 · Everyone Took Their Favorite"
}

test "the last puzzle of all says so, and offers no next one" {
  set_time_limit(120s)
  tab = open_tab("/?puzzle=fiendish-24")
  while not tab.is_visible(css(".finish")) { follow_hint(tab) }
  expect tab.texts(css(".finish b")) == ["Thursday"]
  expect tab.is_visible("That was the last puzzle on the shelf.")
  expect tab.count(css(".finish a")) == 0
}
