import test_tabs { css, open_tab }

with test_tabs

test "the instructions give the game's real numbers" {
  tab = open_tab("/")
  tab.click("How to play")
  for fact in [
    "They take 8 seconds to go from top to bottom.",
    "Touched scores 2, Nearly scores 1, Puzzled scores 0, Hurt scores -2.",
    "at 50%, 70%, 90% of the points",
  ] {
    expect tab.has_text(css("dialog"), fact)
  }

  tab.press("escape")
  expect not tab.is_visible(css("dialog"))
}

test "the instructions explain the week and the pin" {
  tab = open_tab("/")
  tab.click("How to play")
  for words in [
    "Choose a mark to go to that glance.",
    "Slow turns are",
    "Pin this robot keeps a copy",
  ] {
    expect tab.has_text(css("dialog"), words)
  }
}

test "the instructions say that the robot can be edited during a story" {
  tab = open_tab("/")
  tab.click("How to play")
  expect tab.has_text(css("dialog"), "You can edit while you listen.")
}
