import test_tabs { open_tab }
import ../helpers/screen { mood_names, teach_sorrow }

with test_tabs

const unreadable_robot = "Your saved robot couldn't be read, so this is the starter."

test "the page says when the saved robot can't be read, and only then" {
  tab = open_tab("/")
  expect not tab.is_visible(unreadable_robot)
  teach_sorrow(tab)
  tab.reload()
  expect not tab.is_visible(unreadable_robot)

  saved = tab.stored(:local, "design") else panic("nothing was saved")
  tab.store(:local, "design", saved.first_bytes(saved.size / 2), is_heard: false)
  tab.reload()
  expect tab.is_visible(unreadable_robot) and mood_names(tab) == ["Listening", "Delighted"]

  // Once it has been changed, it's no longer the starter, even if there's no room to save it.
  tab.set_storage_full(each(false, true))
  tab.click("Add a mood")
  expect not tab.is_visible(unreadable_robot) and mood_names(tab).size == 3
}
