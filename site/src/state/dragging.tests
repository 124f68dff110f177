import test_tabs { BrowserTab, css, open_tab }
import ../helpers/screen { mood_names, name_field, open_touch_screen }

with test_tabs

fn token(from: Int, cue: Str) -> Text { css(".token[data-from='{from}'][data-tone={cue}]") }

fn carry(tab: BrowserTab, target: Str, x: F64, y: F64) {
  tab.hover(target)
  tab.pointer_down()
  tab.point_at(css(".board"), x, y)
}

fn drop(tab: BrowserTab, target: Str, x: F64, y: F64) {
  carry(tab, target, x, y)
  tab.pointer_up()
}

fn spot_of(tab: BrowserTab, name: Str) -> Text { tab.attribute("Mood {name}", "transform") else "" }

test "a cue that's dropped on a mood becomes an arrow, and one that's put back stops being one" {
  tab = open_tab("/")
  carry(tab, token(1, "loss"), 130.0, 210.0)
  expect tab.texts(css(".hint")) == ["Let go, and a loss will lead to “Listening”."]
  tab.pointer_up()
  expect tab.count(css(".link")) == 2 and tab.value("On a loss") == "0"

  drop(tab, token(1, "loss"), 390.0, 185.0)
  expect tab.count(css(".link")) == 1 and tab.value("On a loss") == "1"
}

test "a cue that's dropped on a free space makes a mood there, which one Undo takes back" {
  tab = open_tab("/")
  drop(tab, token(1, "loss"), 600.0, 300.0)
  expect spot_of(tab, "New mood") == "translate(600 300)" and tab.count(css(".link")) == 2
  expect tab.value(name_field) == "New mood"

  tab.click("Undo")
  expect mood_names(tab) == ["Listening", "Delighted"] and tab.count(css(".link")) == 1
}

test "dragging an arrow's cue elsewhere moves the arrow, and doesn't add another" {
  tab = open_tab("/")
  drop(tab, token(0, "good_news"), 600.0, 300.0)
  tab.click("Mood Listening")
  expect tab.count(css(".link")) == 1 and tab.value("On good news") == "2"
}

test "a full robot says why it can't take another mood" {
  tab = open_tab("/")
  for _ in 0..6 { tab.click("Add a mood") }
  tab.click("Mood Delighted")
  drop(tab, token(1, "loss"), 440.0, 240.0)
  expect tab.is_visible("The robot only has room for 8 moods.") and tab.count(css(".link")) == 1
}

test "a click, a drop off the board, and Escape all leave the design alone" {
  tab = open_tab("/")
  tab.click(token(0, "good_news"))
  drop(tab, token(0, "good_news"), -40.0, 200.0)
  carry(tab, "Mood Delighted", 600.0, 300.0)
  expect spot_of(tab, "Delighted") != "translate(390 120)"
  tab.press("escape")
  tab.pointer_up()
  expect spot_of(tab, "Delighted") == "translate(390 120)" and tab.is_disabled("Undo")
}

test "a mood can be dragged or nudged, but not off the board" {
  tab = open_tab("/")
  drop(tab, "Mood Delighted", 799.0, 439.0)
  expect spot_of(tab, "Delighted") == "translate(704 356)"
  for key in ["right", "left", "up"] { tab.press_in("Mood Delighted", key) }
  expect spot_of(tab, "Delighted") == "translate(694 346)"
}

test "undoing the mood whose cue is being carried ends the drag" {
  tab = open_tab("/")
  tab.click("Add a mood")
  carry(tab, token(2, "joke"), 400.0, 330.0)
  tab.press("ctrl+z")
  tab.pointer_up()
  expect mood_names(tab) == ["Listening", "Delighted"] and tab.count(css(".carried")) == 0
}

test "a finger can draw an arrow, and an interrupted touch draws nothing" {
  tab = open_touch_screen(1280, 800)
  for is_interrupted in [true, false] {
    tab.finger_down(css(".board"), 348.0, 185.0)
    tab.finger_move(css(".board"), 130.0, 210.0)
    expect tab.count(css(".carried")) == 1
    if is_interrupted { tab.cancel_touch() } else { tab.finger_up() }
    expect tab.count(css(".link")) == if is_interrupted { 1 } else { 2 }
  }
}

test "the outline and the hint say what letting go of a cue would do" {
  tab = open_tab("/")
  carry(tab, token(1, "loss"), 600.0, 300.0)
  expect tab.attribute(css(".carried g:has(> .ghost-card)"), "transform") == "translate(600 300)"
  expect tab.texts(css(".hint")) == ["Let go, and a loss will lead to a new mood."]

  tab.point_at(css(".board"), 470.0, 120.0)
  expect tab.count(css(".ghost-card")) == 0
  expect tab.texts(css(".hint")) == ["Carry a loss to the mood that it should lead to."]

  tab.point_at(css(".board"), 390.0, 120.0)
  expect tab.texts(css(".hint")) == ["Let go to have no arrow for a loss."]
  tab.pointer_up()
  expect tab.count(css(".carried")) == 0 and tab.is_disabled("Undo")
}
