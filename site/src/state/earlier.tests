import random
import test_tabs { css, open_tab }
import ../helpers/saves { saved_design }
import ../helpers/screen {
  agree, ask_to_remove, bring_back, earlier_count, earlier_shown, mood_names, name_field, reset,
  teach_sorrow, try_link,
}
import ../rules/design { Design }
import ../rules/starter { starter_design }

with test_tabs

test "whatever is done next, in either tab, every robot that was replaced can be brought back" {
  set_time_limit(120s)
  var rng = random.new(u64(each(0..3)))
  tabs = [open_tab("/"), open_tab("/")]
  var replaced = List<Design>()
  for step in 0..40 {
    tab = tabs[rng.below(2)]
    (before, rows) = (saved_design(tab), earlier_count(tab))
    choice = rng.below(8)
    match choice {
      0 => try_link("Friend {step}")
      1 => reset(tab)
      2 => if rows > 0 { bring_back(tab, rng.below(rows)) }
      3 => if tab.is_enabled("Undo") { tab.click("Undo") }
      4 => tab.reload()
      else => tab.type(name_field, "Mine {step}")
    }

    if choice <= 2 and saved_design(tab) != before { replaced.push(before) }
  }

  tab = tabs[0]
  tab.reload()
  var within_reach: List<Design> = [saved_design(tab), starter_design()]
  for row in 0..earlier_count(tab) {
    bring_back(tab, row)
    within_reach.push(saved_design(tab))
  }

  expect replaced.size > 3 and replaced.count(robot => not within_reach.has(robot)) == 0
}

test "a robot is kept once however often it's replaced, and the starter isn't kept" {
  tab = open_tab("/")
  try_link("Friend")
  expect earlier_count(tab) == 0
  for _ in 0..2 {
    reset(tab)
    bring_back(tab, 0)
  }

  expect tab.texts(css(".earlier li")) == ["Friend · 0 arrows · 0 stars Bring back Remove"]
}

test "a robot that there's no room to keep isn't replaced" {
  tab = open_tab("/")
  teach_sorrow(tab)
  tab.set_storage_full(true)
  for _ in 0..2 {
    reset(tab)
    expect tab.is_visible("There's no room to keep your robot, so it hasn't been replaced.")
    expect mood_names(tab) == ["Listening", "Delighted", "Sorry"]
  }

  tab.set_storage_full(false)
  reset(tab)
  tab.reload()
  expect mood_names(tab) == ["Listening", "Delighted"]
  expect tab.is_visible("Bring back Listening, Delighted, Sorry")
}

test "Remove asks first, and takes the robot that it asked about even if the list has changed" {
  (tab, other) = (open_tab("/"), open_tab("/"))
  for name in ["One", "Two", "Three", "Four"] { try_link(name) }
  ask_to_remove(tab, 0)
  tab.click("Cancel")
  expect earlier_count(tab) == 3

  ask_to_remove(tab, 1)
  expect tab.has_text(css("dialog"), "Two · 0 arrows · 0 stars. This can't be undone.")
  ask_to_remove(other, 0)
  agree(other)
  agree(tab)
  tab.reload()
  expect earlier_shown(tab) == ["Three · 0 arrows · 0 stars"]
}

test "robots that differ only by an arrow are kept apart, and are removed apart" {
  (two, three) =
    ("Listening, Delighted · 2 arrows · 0 stars", "Listening, Delighted · 3 arrows · 0 stars")
  tab = open_tab("/")
  tab.type("On a loss", "Listening")
  for button in ["Pin this robot", "Unpin"] { tab.click(button) }
  expect earlier_shown(tab) == [two]

  tab.type("On a joke", "Listening")
  for button in ["Pin this robot", "Unpin"] { tab.click(button) }
  expect earlier_shown(tab) == [two, three]

  ask_to_remove(tab, 0)
  agree(tab)
  expect earlier_shown(tab) == [three]
  tab.reload()
  expect earlier_shown(tab) == [three]
}
