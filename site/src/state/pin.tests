import random
import test_tabs { BrowserTab, css, open_tab, wait }
import ../helpers/saves { saved_design, saved_earlier_robots, saved_pin }
import ../helpers/screen {
  agree, ask_to_remove, bring_back, earlier_count, mood_names, name_field, reset, teach_sorrow,
  tick_shown, try_link,
}

with test_tabs

// Returns a tab in which the taught robot is pinned, and has been given one more mood since.
fn open_with_pin() -> BrowserTab {
  tab = open_tab("/")
  teach_sorrow(tab)
  tab.click("Pin this robot")
  tab.click("Add a mood")
  tab
}

test "the pin outlasts a reload, a reset, a link and Undo, and can be gone back to" {
  tab = open_with_pin()
  pinned = saved_pin(tab)
  match each(0..4) {
    0 => tab.reload()
    1 => reset(tab)
    2 => try_link("Friend")
    else => for _ in 0..2 { tab.click("Undo") }
  }

  before = saved_design(tab)
  tab.click("Back to pinned")
  expect before != pinned and saved_design(tab) == pinned and saved_pin(tab) == pinned
  expect mood_names(tab) == ["Listening", "Delighted", "Sorry"] and tab.is_visible("Unpin")

  tab.click("Undo")
  expect saved_design(tab) == before and saved_pin(tab) == pinned
}

test "pinning and unpinning don't stop the story, change a link or leave anything to undo" {
  tab = open_tab("/")
  tab.click("Share")
  link = tab.copied()
  tab.click("Play")
  for button in ["Pin this robot", "Unpin"] {
    tab.click(button)
    wait(1s)
    tab.click("Share")
    expect tab.copied() == link and tab.is_visible("Pause") and tab.is_disabled("Undo")
  }

  expect tick_shown(tab) == 50
}

test "a robot that's unpinned or displaced is kept once, and the starter isn't kept" {
  tab = open_tab("/")
  tab.click("Pin this robot")
  teach_sorrow(tab)
  for _ in 0..2 { tab.click("Pin this robot") }
  expect earlier_count(tab) == 0

  tab.click("Unpin")
  expect earlier_count(tab) == 1 and not tab.is_visible("Unpin")
  tab.click("Pin this robot")
  tab.click("Add a mood")
  tab.click("Pin this robot")
  expect earlier_count(tab) == 1 and tab.is_visible("Bring back Listening, Delighted, Sorry")
}

const not_pinned = "There's no room to keep another robot, so this one hasn't been pinned."

test "with no room, the pin stays and the page says why" {
  (button, reason) = each<(Text, Text)>(
    ("Pin this robot", not_pinned),
    ("Unpin", "There's no room to keep the pinned robot, so it's still pinned."),
  )

  tab = open_with_pin()
  pinned = saved_pin(tab)
  tab.set_storage_full(true)
  for _ in 0..2 {
    tab.click(button)
    expect tab.is_visible(reason) and saved_pin(tab) == pinned
    expect tab.is_visible("Unpin") and earlier_count(tab) == 0
  }

  tab.set_storage_full(false)
  tab.click(button)
  tab.reload()
  bring_back(tab, 0)
  expect saved_design(tab) == pinned and saved_pin(tab) != pinned
}

test "a first pin that there's no room to save doesn't seem to have been made" {
  tab = open_tab("/")
  tab.set_storage_full(true)
  tab.click("Pin this robot")
  expect tab.is_visible(not_pinned) and not tab.is_visible("Unpin")
}

test "a pin from another tab is kept, even if this one never heard of it" {
  other = open_with_pin()
  (theirs, tab) = (other.stored(:local, "pin"), open_tab("/", browser: "asleep"))
  tab.click("Pin this robot")
  tab.store(:local, "pin", theirs, is_heard: false)
  tab.click(each("Pin this robot", "Unpin"))
  bring_back(tab, 0)
  expect saved_design(tab) == saved_pin(other)
}

test "a damaged pin is set aside by the next, and its notice goes" {
  tab = open_tab("/")
  tab.store(:local, "pin", `{"moods":`)
  expect tab.count(css(".alert")) == 1 and not tab.is_visible("Unpin")
  tab.click("Pin this robot")
  expect tab.count(css(".alert")) == 0 and tab.is_visible("Unpin")
  expect tab.stored(:local, "pin.unread") == `{"moods":`
}

test "whatever is done in either tab, with room or without, no pinned robot is lost unless removed" {
  set_time_limit(120s)
  var rng = random.new(u64(each(0..3)))
  tabs = [open_tab("/"), open_tab("/")]
  var owed = List<Design>()
  for step in 0..50 {
    tab = tabs[rng.below(2)]
    match rng.below(12) {
      0..=3 => {
        tab.type(name_field, "{step}")
        (mine, is_full) = (saved_design(tab), rng.chance(0.25))
        tab.set_storage_full(is_full)
        tab.click("Pin this robot")
        tab.set_storage_full(false)
        expect (saved_pin(tab) != mine) == is_full
        if not is_full { owed.push(mine) }
      }
      4 | 5 => if tab.is_visible("Unpin") {
        tab.set_storage_full(rng.chance(0.3))
        tab.click("Unpin")
        tab.set_storage_full(false)
      }
      6 => if tab.is_visible("Back to pinned") { tab.click("Back to pinned") }
      7 => if earlier_count(tab) > 0 {
        row = rng.below(earlier_count(tab))
        removed = saved_earlier_robots(tab)[row]
        ask_to_remove(tab, row)
        agree(tab)
        if saved_pin(tab) != removed { owed.retain(robot => robot != removed) }
      }
      8 => reset(tab)
      9 => try_link("Friend {step}")
      10 => if tab.is_enabled("Undo") { tab.click("Undo") }
      else => tab.reload()
    }

    expect owed.all(robot => saved_pin(tab) == robot or saved_earlier_robots(tab).has(robot))
  }

  tab = tabs[0]
  tab.reload()
  if tab.is_visible("Unpin") { tab.click("Unpin") }
  expect owed.size > 3
  for row in 0..earlier_count(tab) {
    bring_back(tab, row)
    brought = saved_design(tab)
    owed.retain(robot => robot != brought)
  }

  expect owed.is_empty()
}
