import test_tabs { css, open_tab, wait }
import ../helpers/robots { mimic_robot, stock_robot }
import ../helpers/saves { install, saved_design }
import ../helpers/screen { mood_names, name_field, selected_mood, teach_sorrow, time_slider }

with test_tabs

test "the diagram shows the starter's moods, and its one arrow" {
  tab = open_tab("/")
  expect tab.texts(css(".mood :is(.name, text)")) == ["Listening", "START", "Delighted"]
  expect tab.count(css(".link")) == 1
  expect tab.count(css(".token[data-from='0'][data-tone=good_news]")) == 1
}

test "each card shows its own pose, and the arrow's tip is at the card that it leads to" {
  tab = open_tab("/")
  expect tab.attribute(css("[aria-label='Mood Listening'] .badge-head"), "data-tone") == "attentive"
  expect tab.attribute(css("[aria-label='Mood Delighted'] .badge-head"), "data-tone") == "delighted"

  // Delighted is at (390, 120), and the tip stops 5 short of its card, which reaches 52 either way.
  expect (tab.attribute(css(".tip"), "transform") else "").starts_with("translate(333 120.")
}

test "the tray is centered under the selected card" {
  tab = open_tab("/")
  box = ["x", "y", "width", "height", "rx"].map(name => tab.attribute(css(".tray"), name) else "?")
  expect box.join(" ") == "304 169 172 32 16"
}

test "exactly one mood is lit, and it's the one on the robot's chest" {
  tab = open_tab("/")
  expect tab.texts(css(".active .name")) == ["Listening"]
  tab.click("Play")
  always(() => tab.texts(css(".active .name")) == tab.texts(css(".mood-name")), () => wait(2s))
  expect tab.texts(css(".active .name")) == ["Delighted"]
}

test "an arrow is lit for a second after it's followed" {
  tab = open_tab("/")
  for (tick, lit) in [(11, 0), (12, 1), (36, 1), (37, 0)] {
    tab.type(time_slider, "{tick}")
    expect tab.count(css(".link.taken")) == lit
  }
}

test "among many arrows, only the one that was followed is lit, and only one mood is the start" {
  tab = open_tab("/")
  install(tab, mimic_robot())
  expect tab.texts(css(".mood:has(.start) .name")) == ["Attentive"]

  // "Wonderful" leads from Attentive to Delighted, whose card is at the far left.
  tab.type(time_slider, "12")
  expect tab.count(css(".link")) == 30 and tab.count(css(".link.taken")) == 1
  expect (tab.attribute(css(".taken .tip"), "transform") else "").starts_with("translate(157 ")
}

test "whichever of the stock robot's moods is selected, no cue is under another or the tray" {
  set_time_limit(120s)
  tab = open_tab("/")
  install(tab, stock_robot())
  expect tab.count(css(".tether")) > 0
  for _, mood in stock_robot().moods {
    tab.click("Mood {mood.name}")
    (tray, cues) =
      (tab.bounding_box(css(".tray")), tab.bounding_boxes(css(".token .disc > circle")))
    expect cues[..16].all(cue => not cue.overlaps(tray))
    for i, cue in cues {
      expect cues[..i].all(other => (other.x - cue.x).hypot(other.y - cue.y) >= cue.width * 0.95)
    }
  }
}

test "a name of wide letters stays on its card" {
  tab = open_tab("/")
  card = tab.bounding_box(css("[aria-pressed=true] .mood-card"))
  for name in ["W".repeat(14), "W".repeat(10), "悲".repeat(14)] {
    tab.type(name_field, name)
    shown = tab.bounding_box(css(".name", text: name))
    expect card.x < shown.x and shown.x + shown.width < card.x + card.width
    expect shown.y + shown.height <= card.y + card.height
    expect not tab.overflows_horizontally(css(".name"))
  }
}

test "the Delete key removes a card only if it's selected, and never the starting mood" {
  tab = open_tab("/")
  teach_sorrow(tab)
  taught = saved_design(tab)
  tab.press_in("Mood Sorry", "delete")
  expect mood_names(tab) == ["Listening", "Delighted", "Sorry"]
    and selected_mood(tab) == "Delighted"

  tab.press("enter")
  expect selected_mood(tab) == "Sorry"
  tab.press("delete")
  expect mood_names(tab) == ["Listening", "Delighted"] and tab.count(css(".link")) == 1

  tab.press("ctrl+z")
  expect saved_design(tab) == taught and tab.count(css(".link")) == 2
  tab.press("ctrl+shift+z")
  expect mood_names(tab) == ["Listening", "Delighted"] and tab.count(css(".link")) == 1

  tab.click("Mood Listening")
  expect tab.is_focused("Mood Listening")
  tab.press("delete")
  expect mood_names(tab) == ["Listening", "Delighted"] and selected_mood(tab) == "Listening"
}
