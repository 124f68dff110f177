import test_tabs { css, open_tab, role, wait }
import ./helpers/saves { Crowd, install_crowds, install_stock_week }
import ./helpers/screen {
  is_in_view, is_row_showing, open_day, open_touch_screen, summary_shown, teach_sorrow,
}

with test_tabs

test "a story plays, and the starter's delight lasts into the funeral" {
  tab = open_tab("/")
  expect tab.texts(css(".caption")) == ["Noor has something to tell the robot."]
  expect tab.is_visible(role(:img, "The robot looks attentive"))

  tab.click("Play")
  wait(4s)
  expect tab.texts(css(".caption"))
    == ["Wonderful news: Granny Ida took up skydiving at eighty-nine."]
  expect tab.texts(css(".remark")) == ["I knew you'd be pleased!"]

  wait(17500ms)
  expect tab.texts(css(".caption")) == ["The funeral was well attended. We sang all her favorites."]
  expect tab.texts(css(".remark")) == ["Why do you look so pleased?"]
  expect tab.is_visible(role(:img, "The robot looks delighted"))
}

test "README.md's first game runs as it's shown" {
  set_time_limit(120s)
  advice = css(".moment:nth-child(3) .advice")
  tab = open_tab("/")
  tab.click("Play")
  wait(23s)
  expect tab.texts(css(".verdict")) == ["Touched", "Touched", "Hurt", "Hurt"]
  expect tab.texts(advice) == ["It should look sorry, but “Delighted” has no arrow for a loss."]

  tab.click("Pin this robot")
  teach_sorrow(tab)
  expect tab.texts(css(".verdict")) == ["Touched", "Touched", "Nearly", "Touched"]
  expect tab.texts(css(".standing"))[0] == "87%"
  expect summary_shown(tab).starts_with("2 better, 0 worse.")
  expect tab.has_text(advice, "the brows were 1.2 seconds late")

  tab.click("Mood Sorry")
  tab.click("The left brow's right end")
  for _ in 0..2 { tab.press("pageup") }
  expect tab.texts(css(".verdict")) == ["Touched", "Touched", "Touched", "Touched"]
  expect tab.is_visible("Noor leaves feeling understood.")

  tab.click("Next: Bea")
  expect tab.is_visible("Pause")
}

test "the page fits a phone, on the longest day and on Sunday" {
  tab = open_tab("/")
  tab.resize(360, 740)
  open_day(tab, each(:saturday, :sunday))
  tab.click("Skip to the end")
  expect not tab.overflows_horizontally(css("html"))
}

test "Previous visitors fits beside New visitors on a phone" {
  tab = open_tab("/")
  tab.resize(each(360, 600), 740)
  install_crowds(tab, [(:monday, Crowd { seed: 5, heard: [], kept: 2 })])
  expect tab.bounding_box("Previous visitors").y == tab.bounding_box("New visitors").y
  expect not tab.overflows_horizontally(css("html"))
}

test "a newcomer sees the stage and Play first, on a laptop or a phone" {
  (width, height) = each((1280, 800), (360, 740))
  tab = open_tab("/")
  tab.resize(width, height)
  expect is_in_view(tab, ".scene, .play", F64(height))
}

test "at 1280 by 800, a drag is seen with the summary, the week and any of Saturday's rows" {
  set_time_limit(120s)
  tab = open_tab("/")
  install_stock_week(tab, is_pinned: true)
  for button in ["Unpin", "Pin this robot"] { tab.click(button) }
  for line in [9, 0, 4] {
    tab.scroll_by(css(".week header h2"), 0.0, 2000.0)
    tab.click(css("#mark-saturday-2-{line}"))
    poser = tab.bounding_box(css(".poser svg"))
    tab.hover(css(".handle[aria-label^='The middle'][aria-label$='left end']"))
    tab.pointer_down()
    tab.point_at(css(".poser svg"), -34.0, 20.0)
    expect not summary_shown(tab).starts_with("0 better, 0 worse")
    expect is_in_view(tab, ".handle, .summary, .moment.current, .week", 800.0)
    expect is_row_showing(tab, ".moment.current")
    expect tab.bounding_box(css(".poser svg")) == poser
    expect not tab.bounding_box(css(".workshop")).overlaps(tab.bounding_box(css(".week")))
    tab.press("escape")
    tab.pointer_up()
  }
}

test "on a phone, the week fits, a mark shows its row, and the summary is seen during a drag" {
  set_time_limit(120s)
  tab = open_touch_screen(360, 640)
  install_stock_week(tab, is_pinned: true)
  tab.tap(css("#mark-saturday-2-9"))
  expect is_in_view(tab, ".moment.current", 640.0)
  expect not tab.overflows_horizontally(css("html, .week"))

  // This leaves the brows near the top, above which the summary would have scrolled away.
  tab.hover(css(".poser svg"))
  tab.scroll_by(css(".poser svg"), 0.0, tab.bounding_box(css(".poser svg")).y - 90.0)
  poser = tab.bounding_box(css(".poser svg"))
  tab.finger_down(css(".poser svg"), -128.0, -81.0)
  tab.finger_move(css(".poser svg"), -128.0, 20.0)
  expect not summary_shown(tab).starts_with("0 better, 0 worse")
  expect is_in_view(tab, ".handle, .summary", 640.0)
  expect (tab.bounding_box(css(".poser svg")).y - poser.y).abs() < 1.0
}

test "nothing that a person does at random breaks the page" {
  set_time_limit(120s)
  tab = open_tab("/")
  tab.run_random_steps(150)
  expect tab.count(css(".mood.active")) == 1
}
