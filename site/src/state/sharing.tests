import test_tabs { css, open_tab }
import ../helpers { mood_names, teach_sorrow }

with test_tabs

fn link_to_sorry_robot() -> Text {
  tab = open_tab("/", browser: "sender")
  teach_sorrow(tab)
  tab.click("Share")
  expect tab.is_visible("Copied a link to your robot.")
  link = tab.copied() else panic("nothing was copied")
  "/#{link.cut('#').1 else ""}"
}

test "a friend who accepts a link gets the same robot, and can undo that" {
  friend = open_tab(link_to_sorry_robot())
  friend.click("Try it")
  expect mood_names(friend) == ["Listening", "Delighted", "Sorry"]
    and friend.count(css(".link")) == 2
  friend.click("Undo")
  expect mood_names(friend) == ["Listening", "Delighted"]
}

test "a friend who declines keeps their own, and isn't asked again" {
  friend = open_tab(link_to_sorry_robot())
  friend.click("Cancel")
  friend.reload()
  expect mood_names(friend) == ["Listening", "Delighted"] and not friend.is_visible("Try it")
}

test "a link that has been cut short changes nothing, and says so" {
  friend = open_tab(link_to_sorry_robot().first_bytes(200))
  expect friend.is_visible("The robot in that link is damaged, so yours is still here.")
  expect mood_names(friend) == ["Listening", "Delighted"]
}
