import test_tabs { css, open_tab }
import ../helpers/screen { chest, mood_names, name_field }

with test_tabs

test "a new mood is named after its first stock pose, and no two get the same name" {
  tab = open_tab("/")
  for _ in 0..3 { tab.click("Add a mood") }
  tab.click("Pose as delighted")
  tab.click("Pose as amused")
  expect mood_names(tab) == ["Listening", "Delighted", "New mood", "New mood 2", "Delighted 2"]
}

test "a stock pose doesn't take away a name that the player typed" {
  tab = open_tab("/")
  tab.type(name_field, "New moodiness")
  tab.click("Pose as sorry")
  expect mood_names(tab) == ["Listening", "New moodiness"]
}

test "the robot has room for eight moods" {
  tab = open_tab("/")
  for _ in 0..6 { tab.click("Add a mood") }
  expect tab.is_visible("8 of 8 moods") and tab.is_disabled("Add a mood")
}

test "the starting mood can be deleted only after another takes its place" {
  tab = open_tab("/")
  tab.click("Start here")
  expect tab.is_disabled("Delete") and chest(tab) == "Delighted"
  tab.click("Mood Listening")
  tab.click("Delete")
  expect mood_names(tab) == ["Delighted"] and tab.count(css(".link")) == 0
}
