import random
import test_tabs { css, open_tab }
import ../helpers {
  agree, ask_to_remove, bring_back, mood_names, reset, saved_design, teach_sorrow, try_link,
}

with test_tabs

test "whatever is done next, in either tab, every robot that was replaced can be brought back" {
  set_time_limit(120s)
  var rng = random.new(u64(each(0..3)))
  tabs = [open_tab("/"), open_tab("/")]
  var replaced = List<Design>()
  for step in 0..40 {
    tab = tabs[rng.below(2)]
    (before, rows) = (saved_design(tab), tab.count(css(".earlier li")))
    choice = rng.below(8)
    match choice {
      0 => try_link("Friend {step}")
      1 => reset(tab)
      2 => if rows > 0 { bring_back(tab, rng.below(rows)) }
      3 => if tab.is_enabled("Undo") { tab.click("Undo") }
      4 => tab.reload()
      else => tab.type("Name of the mood", "Mine {step}")
    }

    if choice <= 2 and saved_design(tab) != before { replaced.push(before) }
  }

  tab = tabs[0]
  tab.reload()
  var within_reach: List<Design> = [saved_design(tab), starter_design()]
  for row in 0..tab.count(css(".earlier li")) {
    bring_back(tab, row)
    within_reach.push(saved_design(tab))
  }

  expect replaced.size > 3 and replaced.count(robot => not within_reach.has(robot)) == 0
}

test "a robot is kept once however often it's replaced, and the starter isn't kept" {
  tab = open_tab("/")
  try_link("Friend")
  expect tab.count(css(".earlier li")) == 0
  for _ in 0..2 {
    reset(tab)
    bring_back(tab, 0)
  }

  expect tab.texts(css(".earlier li")) == ["Friend · 0 arrows · 0 stars Bring back Remove"]
}

test "a robot that there's no room to keep isn't replaced" {
  tab = open_tab("/")
  teach_sorrow(tab)
  tab.set_storage_full(true)
  for _ in 0..2 {
    reset(tab)
    expect tab.is_visible("There's no room to keep your robot, so it hasn't been replaced.")
    expect mood_names(tab) == ["Listening", "Delighted", "Sorry"]
  }

  tab.set_storage_full(false)
  reset(tab)
  tab.reload()
  expect mood_names(tab) == ["Listening", "Delighted"]
  expect tab.is_visible("Bring back Listening, Delighted, Sorry")
}

test "Remove asks first, and takes the robot that it asked about even if the list has changed" {
  (tab, other) = (open_tab("/"), open_tab("/"))
  for name in ["One", "Two", "Three", "Four"] { try_link(name) }
  ask_to_remove(tab, 0)
  tab.click("Cancel")
  expect tab.count(css(".earlier li")) == 3

  ask_to_remove(tab, 1)
  expect tab.has_text(css("dialog"), "Two · 0 arrows · 0 stars. This can't be undone.")
  ask_to_remove(other, 0)
  agree(other)
  agree(tab)
  tab.reload()
  expect tab.texts(css(".earlier li > span")) == ["Three · 0 arrows · 0 stars"]
}

const unreadable_robot = "Your saved robot couldn't be read, so this is the starter."

test "the page says when the saved robot can't be read, and only then" {
  tab = open_tab("/")
  expect not tab.is_visible(unreadable_robot)
  teach_sorrow(tab)
  tab.reload()
  expect not tab.is_visible(unreadable_robot)

  saved = tab.stored(:local, "design") else panic("nothing was saved")
  tab.store(:local, "design", saved.first_bytes(saved.size / 2), is_heard: false)
  tab.reload()
  expect tab.is_visible(unreadable_robot) and mood_names(tab) == ["Listening", "Delighted"]

  // Once it has been changed, it's no longer the starter, even if there's no room to save it.
  tab.set_storage_full(each(false, true))
  tab.click("Add a mood")
  expect not tab.is_visible(unreadable_robot) and mood_names(tab).size == 3
}
