import random { Rng }
import test_tabs { BrowserTab, css, open_tab, wait }
import ../helpers/edits { Edit, make }
import ../helpers/saves { saved_design }
import ../helpers/screen { erase_name, mood_names, name_field, pose_shown, reset, teach_sorrow }
import ../rules/design { Design }
import ../rules/starter { starter_design }

with test_tabs

test "resetting the robot can be undone" {
  tab = open_tab("/")
  teach_sorrow(tab)
  reset(tab)
  expect mood_names(tab) == ["Listening", "Delighted"]
  tab.click("Undo")
  expect mood_names(tab) == ["Listening", "Delighted", "Sorry"]
}

test "two tabs share the design, and neither can undo the other's work" {
  (first, second) = (open_tab("/"), open_tab("/"))
  first.click("Add a mood")
  second.click("Pose as amused")
  second.click("Add a mood")
  expect mood_names(first) == ["Listening", "Delighted", "New mood", "New mood 2"]
  expect first.is_disabled("Undo") and second.is_enabled("Undo")
}

test "a renaming that's under way can't be undone over another tab's work" {
  (first, second) = (open_tab("/"), open_tab("/"))
  first.type(name_field, "Glad")
  expect first.is_enabled("Undo")
  second.click("Add a mood")
  first.press("tab")
  expect first.is_disabled("Undo") and mood_names(first) == ["Listening", "Glad", "New mood"]
}

test "a name that's changed, and changed back on another visit to its field, is two steps" {
  tab = open_tab("/")
  for name in ["Glad", "Delighted"] {
    tab.type(name_field, name)
    tab.click("Mood Listening")
    tab.click("Mood {name}")
  }

  tab.click("Undo")
  expect mood_names(tab) == ["Listening", "Glad"]
}

test "neither Undo nor Redo meets a name that was being erased" {
  tab = open_tab("/")
  has_earlier_step = each(false, true)
  if has_earlier_step { tab.click("Pose as sorry") }
  erase_name(tab)
  if each(false, true) {
    tab.type(name_field, "Glad")
    tab.click("Undo")
  } else {
    tab.press("tab")
    expect tab.is_disabled("Redo")
  }

  expect mood_names(tab) == ["Listening", "Delighted"]
  if has_earlier_step { tab.click("Undo") }
  expect saved_design(tab) == starter_design() and tab.is_disabled("Undo")
}

test "erasing a name and leaving the field leaves Redo its edits" {
  tab = open_tab("/")
  teach_sorrow(tab)
  taught = saved_design(tab)
  for _ in 0..3 { tab.click("Undo") }
  tab.click("Mood Delighted")
  erase_name(tab)
  tab.press("tab")
  expect tab.value(name_field) == "Delighted" and tab.is_enabled("Redo")
  for _ in 0..3 { tab.click("Redo") }
  expect mood_names(tab) == ["Listening", "Delighted", "Sorry"] and saved_design(tab) == taught
}

test "calling off the drag of a brow leaves Redo its edits" {
  tab = open_tab("/")
  teach_sorrow(tab)
  taught = saved_design(tab)
  for _ in 0..3 { tab.click("Undo") }
  tab.click("Mood Delighted")
  tab.hover("The middle brow's left end")
  tab.pointer_down()
  tab.point_at(css(".poser svg"), -34.0, -53.5)
  expect pose_shown(tab) == "80 100 17 17 100 80"
  tab.press("escape")
  tab.pointer_up()
  for _ in 0..3 { tab.click("Redo") }
  expect mood_names(tab) == ["Listening", "Delighted", "Sorry"] and tab.value("On a loss") == "2"
  expect pose_shown(tab) == "80 100 100 100 100 80" and saved_design(tab) == taught
}

// Ways to begin changing the robot, and end with it as it was.
type Detour =
  | brow_called_off
  | brow_put_back
  | brow_keyed_back
  | card_called_off
  | card_put_back
  | card_keyed_back
  | cue_called_off
  | cue_put_back
  | name_erased
  | name_retyped

const middle_brow_end = "The middle brow's left end"

// Presses at a point of a picture, drags away, and then calls that off or comes back.
fn drag_away(tab: BrowserTab, picture: Str, x: F64, y: F64, is_called_off: Bool) {
  tab.point_at(css(picture), x, y)
  tab.pointer_down()
  for away in [10.0, 40.0] { tab.point_at(css(picture), x + away, y + away) }
  if is_called_off { tab.press("escape") } else { tab.point_at(css(picture), x, y) }
  tab.pointer_up()
}

// These are all made on the first mood, which stays where it is, and keeps its middle brow level
// and its cue for a joke in the tray.
fn take_detour(tab: BrowserTab, detour: Detour) {
  name = mood_names(tab)[0]
  tab.click("Mood {name}")
  match detour {
    :brow_called_off | :brow_put_back =>
      drag_away(tab, ".poser svg", -34.0, -46.0, detour == :brow_called_off)
    :card_called_off | :card_put_back =>
      drag_away(tab, ".board", 130.0, 210.0, detour == :card_called_off)
    :cue_called_off | :cue_put_back =>
      drag_away(tab, ".board", 144.0, 275.0, detour == :cue_called_off)
    :brow_keyed_back => for key in ["down", "up"] { tab.press_in(middle_brow_end, key) }
    :card_keyed_back => for key in ["down", "up"] { tab.press_in("Mood {name}", key) }
    :name_erased => {
      erase_name(tab)
      tab.press("tab")
    }
    :name_retyped => {
      for typed in [Text("Oh"), name] { tab.type(name_field, typed) }
      tab.press("tab")
    }
  }
}

// Each of these is one step of Undo, though most are several changes. None spoils a detour.
fn make_one_step(tab: BrowserTab, edit rng: Rng) {
  kind = [Edit.rename, :drag_brow, :move_arrow][rng.below(3)]
  tab.click("Mood {mood_names(tab)[0]}")
  make(tab, kind)
  if kind == :rename { tab.press("tab") }
}

test "Undo and Redo go along the robots that edits have made, whatever else was begun" {
  set_time_limit(180s)
  var rng = random.new(u64(each(0..2)))
  tab = open_tab("/")
  var robots: List<Design> = [starter_design()], at = 0
  for detour in rng.sample(Detour.all, Detour.all.size) {
    for _ in 0..=rng.below(2) {
      make_one_step(tab, edit rng)
      expect saved_design(tab) != robots[at]
      robots.truncate(at + 1)
      robots.push(saved_design(tab))
      at += 1
    }

    for _ in 0..=rng.below(min(at, 2)) {
      tab.click("Undo")
      at -= 1
    }

    take_detour(tab, detour)
    expect saved_design(tab) == robots[at] and tab.is_enabled("Undo") == (at > 0)
    for robot in robots[at + 1..] {
      tab.click("Redo")
      expect saved_design(tab) == robot
    }

    // It's no different when there's nothing to redo.
    take_detour(tab, detour)
    expect tab.is_disabled("Redo")
    at = robots.size - 2
    tab.click("Undo")
    expect saved_design(tab) == robots[at]
  }

  for robot in reverse robots[..at] {
    tab.click("Undo")
    expect saved_design(tab) == robot
  }

  expect tab.is_disabled("Undo")
}

test "pinning doesn't end a run of arrow keys" {
  tab = open_tab("/")
  for _ in 0..3 {
    tab.press_in(middle_brow_end, "down")
    tab.click("Pin this robot")
  }

  expect tab.attribute(middle_brow_end, "aria-valuenow") == "85"
  tab.click("Undo")
  expect tab.attribute(middle_brow_end, "aria-valuenow") == "100" and tab.is_disabled("Undo")
  tab.click("Back to pinned")
  expect tab.attribute(middle_brow_end, "aria-valuenow") == "85"
}

type Interruption = waiting | selecting | playing | nothing_to_redo | name_field | held_brow

test "a run of arrow keys ends at a gesture, and outlasts what leaves the robot alone" {
  (interruption, control) = (each(Interruption.all), each(middle_brow_end, "Mood Delighted"))
  tab = open_tab("/")
  tab.press_in(control, "down")
  after_one_key = saved_design(tab)
  match interruption {
    :waiting => wait(1m)
    :selecting => for mood in ["Listening", "Delighted"] { tab.click("Mood {mood}") }
    :playing => for button in ["Play", "Pause"] { tab.click(button) }
    :nothing_to_redo => tab.press("ctrl+shift+z")
    :name_field => tab.focus(name_field)
    :held_brow => tab.click(middle_brow_end)
  }

  tab.press_in(control, "down")
  tab.click("Undo")
  expect saved_design(tab)
    == if interruption is :name_field | :held_brow { after_one_key } else { starter_design() }
}
