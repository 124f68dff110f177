import test_tabs { BrowserTab, css, open_tab, wait }
import ../helpers/screen { heights_shown, pose_shown }

with test_tabs

fn drag(tab: BrowserTab, x: F64, from_y: F64, to_y: F64) {
  tab.point_at(css(".poser svg"), x, from_y)
  tab.pointer_down()
  tab.point_at(css(".poser svg"), x, (from_y + to_y) / 2.0)
  tab.point_at(css(".poser svg"), x, to_y)
  tab.pointer_up()
}

test "the keys move one end of a brow, with its mirror image unless that's turned off" {
  tab = open_tab("/")
  tab.click("Mood Listening")
  tab.press_in("The left brow's right end", "pageup")
  expect pose_shown(tab) == "0 25 0 0 25 0"
  tab.click("Mirror")
  tab.press_in("The middle brow's left end", "down")
  expect pose_shown(tab) == "0 25 -5 0 25 0"
}

test "a drag moves an end or a whole brow as far as its limit, and each drag is one Undo" {
  tab = open_tab("/")
  tab.click("Mood Listening")
  drag(tab, -128.0, -46.0, 100.0)
  expect pose_shown(tab) == "-100 0 0 0 0 -100"
  drag(tab, 0.0, -52.0, -120.0)
  expect pose_shown(tab) == "-100 0 100 100 0 -100"

  tab.click("Undo")
  expect pose_shown(tab) == "-100 0 0 0 0 -100"
}

test "the real brows follow the handles at the motors' speed" {
  tab = open_tab("/")
  tab.click("Pose as attentive")
  expect pose_shown(tab) == "0 0 0 0 0 0"
  middle = css(".poser .brow[data-place=middle]")
  expect tab.attribute(middle, "d") == "M -34 -90.00 Q 0 -103.00 34 -90.00"
  wait(2s)
  expect tab.attribute(middle, "d") == "M -34 -68.00 Q 0 -81.00 34 -68.00"
  wait(10s)
  expect tab.attribute(middle, "d") == "M -34 -46.00 Q 0 -59.00 34 -46.00"
}

test "every end of every brow takes one step a tick, even if the pose changes on the way" {
  tab = open_tab("/")
  tab.click("Pose as outraged")
  expect heights_shown(tab, picture: ".poser") == [80, 100, 100, 100, 100, 80]
  wait(40ms * 20)
  expect heights_shown(tab, picture: ".poser") == [70, 80, 80, 80, 80, 70]

  for look in ["sorry", "amused", "delighted"] { tab.click("Pose as {look}") }
  expect heights_shown(tab, picture: ".poser") == [70, 80, 80, 80, 80, 70]
  wait(40ms)
  expect heights_shown(tab, picture: ".poser") == [71, 81, 81, 81, 81, 71]
}

test "Escape calls off the drag of a brow" {
  tab = open_tab("/")
  tab.click("Mood Listening")
  tab.point_at(css(".poser svg"), 0.0, -52.0)
  tab.pointer_down()
  tab.point_at(css(".poser svg"), 0.0, -120.0)
  expect pose_shown(tab) == "0 0 100 100 0 0"
  tab.press("escape")
  tab.point_at(css(".poser svg"), 0.0, -90.0)
  tab.pointer_up()
  expect pose_shown(tab) == "0 0 0 0 0 0" and tab.is_disabled("Undo")
}

test "Mirror keeps a lopsided pose lopsided" {
  tab = open_tab("/")
  tab.click("Pose as amused")
  expect tab.is_checked("Mirror") and pose_shown(tab) == "80 60 40 -10 -40 -60"
  tab.press_in("The left brow's left end", "down")
  expect pose_shown(tab) == "75 60 40 -10 -40 -65"
  expect tab.is_visible("It looks amused.") and tab.texts(css(".strongest .strength")) == ["84"]

  tab.click("Pose as amused")
  for _ in 0..2 { tab.press_in("The left brow's left end", "pagedown") }
  expect pose_shown(tab) == "40 60 40 -10 -40 -100"

  // Ten steps are 4.4 of the picture's units.
  tab.click("Pose as amused")
  drag(tab, 0.0, -59.0, -63.4)
  expect pose_shown(tab) == "80 60 50 0 -40 -60"
}
