import test_tabs { css, open_tab }
import ../helpers/screen { erase_name, mood_names, name_field, teach_sorrow }

with test_tabs

test "the meters show each expression in the pose" {
  tab = open_tab("/")
  tab.click("Pose as sorry")
  expect tab.texts(css(".strength")) == ["0", "80", "40", "0", "0"]
  expect tab.has_text(css(".strongest"), "Sorry")
  expect (tab.attribute(css(".strongest .fill"), "style") else "").contains("80%")
  expect tab.is_visible("It looks sorry.")
}

test "choosing another mood for a cue moves its arrow, and choosing to stay removes it" {
  tab = open_tab("/")
  teach_sorrow(tab)
  tab.type("On a loss", "Listening")
  expect tab.count(css(".link")) == 2
  tab.type("On a loss", "stay")
  expect tab.count(css(".link")) == 1
}

test "a name is kept as it's typed, is undone in one step, and can't be left blank" {
  tab = open_tab("/")
  tab.type(name_field, " Over the moon")
  tab.click("Mood Listening")
  expect mood_names(tab) == ["Listening", "Over the moon"]

  tab.type(name_field, "  ")
  tab.click("Undo")
  expect tab.value(name_field) == "Listening"
  expect mood_names(tab) == ["Listening", "Delighted"] and tab.is_disabled("Undo")
}

test "a name that's erased a letter at a time comes back, unless another is typed" {
  tab = open_tab("/")
  tab.click("Mood Delighted")
  erase_name(tab)
  tab.press("tab")
  expect mood_names(tab) == ["Listening", "Delighted"] and tab.value(name_field) == "Delighted"
  tab.reload()
  expect mood_names(tab) == ["Listening", "Delighted"]

  erase_name(tab)
  tab.type(name_field, "Glad")
  tab.press("tab")
  expect mood_names(tab) == ["Listening", "Glad"]
}

// The last three take the field away, and it hears nothing of that.
type Leaving = tab_key | same_mood | other_mood | reload | close

test "however a field is blanked and left, the mood has the name that it had when it was entered" {
  set_time_limit(120s)
  leaving = each(Leaving.all)
  var tab = open_tab("/")
  for i, (draft, blank) in [("", ""), ("", "  "), ("Oh no", ""), (" É", "\u{a0}")] {
    tab.click("Mood {mood_names(tab)[1]}")
    tab.type(name_field, "Name {i}")
    tab.press("tab")

    if draft != "" { tab.type(name_field, draft) }
    erase_name(tab)
    if blank != "" { tab.type(name_field, blank) }
    match leaving {
      :tab_key => tab.press("tab")
      :same_mood => tab.click(css(".mood[aria-pressed=true]"))
      :other_mood => tab.click("Mood Listening")
      :reload => tab.reload()
      :close => {
        tab.close()
        tab = open_tab("/")
      }
    }

    expect mood_names(tab) == ["Listening", "Name {i}"]
  }
}
