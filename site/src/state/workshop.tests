import random
import test_tabs { BrowserTab, css, open_tab }
import ../helpers/edits { Edit, make }
import ../helpers/saves { saved_design }
import ../helpers/screen {
  agree, ask_to_remove, bring_back, earlier_count, erase_name, mood_names, name_field, reset,
  teach_sorrow, try_link,
}

with test_tabs

test "whatever is done next, in either tab, every robot that was replaced can be brought back" {
  set_time_limit(120s)
  var rng = random.new(u64(each(0..3)))
  tabs = [open_tab("/"), open_tab("/")]
  var replaced = List<Design>()
  for step in 0..40 {
    tab = tabs[rng.below(2)]
    (before, rows) = (saved_design(tab), earlier_count(tab))
    choice = rng.below(8)
    match choice {
      0 => try_link("Friend {step}")
      1 => reset(tab)
      2 => if rows > 0 { bring_back(tab, rng.below(rows)) }
      3 => if tab.is_enabled("Undo") { tab.click("Undo") }
      4 => tab.reload()
      else => tab.type(name_field, "Mine {step}")
    }

    if choice <= 2 and saved_design(tab) != before { replaced.push(before) }
  }

  tab = tabs[0]
  tab.reload()
  var within_reach: List<Design> = [saved_design(tab), starter_design()]
  for row in 0..earlier_count(tab) {
    bring_back(tab, row)
    within_reach.push(saved_design(tab))
  }

  expect replaced.size > 3 and replaced.count(robot => not within_reach.has(robot)) == 0
}

test "a robot is kept once however often it's replaced, and the starter isn't kept" {
  tab = open_tab("/")
  try_link("Friend")
  expect earlier_count(tab) == 0
  for _ in 0..2 {
    reset(tab)
    bring_back(tab, 0)
  }

  expect tab.texts(css(".earlier li")) == ["Friend · 0 arrows · 0 stars Bring back Remove"]
}

test "a robot that there's no room to keep isn't replaced" {
  tab = open_tab("/")
  teach_sorrow(tab)
  tab.set_storage_full(true)
  for _ in 0..2 {
    reset(tab)
    expect tab.is_visible("There's no room to keep your robot, so it hasn't been replaced.")
    expect mood_names(tab) == ["Listening", "Delighted", "Sorry"]
  }

  tab.set_storage_full(false)
  reset(tab)
  tab.reload()
  expect mood_names(tab) == ["Listening", "Delighted"]
  expect tab.is_visible("Bring back Listening, Delighted, Sorry")
}

test "Remove asks first, and takes the robot that it asked about even if the list has changed" {
  (tab, other) = (open_tab("/"), open_tab("/"))
  for name in ["One", "Two", "Three", "Four"] { try_link(name) }
  ask_to_remove(tab, 0)
  tab.click("Cancel")
  expect earlier_count(tab) == 3

  ask_to_remove(tab, 1)
  expect tab.has_text(css("dialog"), "Two · 0 arrows · 0 stars. This can't be undone.")
  ask_to_remove(other, 0)
  agree(other)
  agree(tab)
  tab.reload()
  expect tab.texts(css(".earlier li > span")) == ["Three · 0 arrows · 0 stars"]
}

const unreadable_robot = "Your saved robot couldn't be read, so this is the starter."

test "the page says when the saved robot can't be read, and only then" {
  tab = open_tab("/")
  expect not tab.is_visible(unreadable_robot)
  teach_sorrow(tab)
  tab.reload()
  expect not tab.is_visible(unreadable_robot)

  saved = tab.stored(:local, "design") else panic("nothing was saved")
  tab.store(:local, "design", saved.first_bytes(saved.size / 2), is_heard: false)
  tab.reload()
  expect tab.is_visible(unreadable_robot) and mood_names(tab) == ["Listening", "Delighted"]

  // Once it has been changed, it's no longer the starter, even if there's no room to save it.
  tab.set_storage_full(each(false, true))
  tab.click("Add a mood")
  expect not tab.is_visible(unreadable_robot) and mood_names(tab).size == 3
}

// Ways to begin changing the robot, and end with it as it was.
type Detour =
  | brow_called_off
  | brow_put_back
  | brow_keyed_back
  | card_called_off
  | card_put_back
  | card_keyed_back
  | cue_called_off
  | cue_put_back
  | name_erased
  | name_retyped

const brow_end = "The middle brow's left end"

// Presses at a point of a picture, drags away, and then calls that off or comes back.
fn drag_away(tab: BrowserTab, picture: Str, x: F64, y: F64, is_called_off: Bool) {
  tab.point_at(css(picture), x, y)
  tab.pointer_down()
  for away in [10.0, 40.0] { tab.point_at(css(picture), x + away, y + away) }
  if is_called_off { tab.press("escape") } else { tab.point_at(css(picture), x, y) }
  tab.pointer_up()
}

// These are all made on the first mood, which stays where it is, and keeps its middle brow level
// and its cue for a joke in the tray.
fn take_detour(tab: BrowserTab, detour: Detour) {
  name = mood_names(tab)[0]
  tab.click("Mood {name}")
  match detour {
    :brow_called_off | :brow_put_back =>
      drag_away(tab, ".poser svg", -34.0, -46.0, detour == :brow_called_off)
    :card_called_off | :card_put_back =>
      drag_away(tab, ".board", 130.0, 210.0, detour == :card_called_off)
    :cue_called_off | :cue_put_back =>
      drag_away(tab, ".board", 144.0, 275.0, detour == :cue_called_off)
    :brow_keyed_back => for key in ["down", "up"] { tab.press_in(brow_end, key) }
    :card_keyed_back => for key in ["down", "up"] { tab.press_in("Mood {name}", key) }
    :name_erased => {
      erase_name(tab)
      tab.press("tab")
    }
    :name_retyped => {
      for typed in [Text("Oh"), name] { tab.type(name_field, typed) }
      tab.press("tab")
    }
  }
}

// Each of these is one step of Undo, though most are several changes. None spoils a detour.
fn make_one_step(tab: BrowserTab, edit rng: random.Rng) {
  kind = [Edit.rename, :drag_brow, :move_arrow][rng.below(3)]
  tab.click("Mood {mood_names(tab)[0]}")
  make(tab, kind)
  if kind == :rename { tab.press("tab") }
}

test "Undo and Redo go along the robots that edits have made, whatever else was begun" {
  set_time_limit(180s)
  var rng = random.new(u64(each(0..2)))
  tab = open_tab("/")
  var robots: List<Design> = [starter_design()], at = 0
  for detour in rng.sample(Detour.all, Detour.all.size) {
    for _ in 0..=rng.below(2) {
      make_one_step(tab, edit rng)
      expect saved_design(tab) != robots[at]
      robots.truncate(at + 1)
      robots.push(saved_design(tab))
      at += 1
    }

    for _ in 0..=rng.below(min(at, 2)) {
      tab.click("Undo")
      at -= 1
    }

    take_detour(tab, detour)
    expect saved_design(tab) == robots[at] and tab.is_enabled("Undo") == (at > 0)
    for robot in robots[at + 1..] {
      tab.click("Redo")
      expect saved_design(tab) == robot
    }

    // It's no different when there's nothing to redo.
    take_detour(tab, detour)
    expect tab.is_disabled("Redo")
    at = robots.size - 2
    tab.click("Undo")
    expect saved_design(tab) == robots[at]
  }

  for robot in reverse robots[..at] {
    tab.click("Undo")
    expect saved_design(tab) == robot
  }

  expect tab.is_disabled("Undo")
}
