import test_tabs { css, open_tab }
import ../helpers/saves { saved_design }

with test_tabs

// A card, a cue in a tray, a cue on an arrow, a whole brow, and one end of a brow.
const grips: List<(Text, F64, F64)> = [
  (".board", 390.0, 120.0),
  (".board", 348.0, 185.0),
  (".board", 245.0, 143.0),
  (".poser svg", 0.0, -96.0),
  (".poser svg", -34.0, -90.0),
]

test "Escape calls off every kind of drag, moved or not, and takes back nothing from before it" {
  set_time_limit(120s)
  tab = open_tab("/")
  for (picture, x, y) in grips {
    tab.click("Mood Delighted")
    tab.press_in("The left brow's left end", "down")
    before = saved_design(tab)
    for (has_moved, is_called_off) in [(false, true), (true, true), (true, false)] {
      tab.point_at(css(picture), x, y)
      tab.pointer_down()
      if has_moved { tab.point_at(css(picture), x + 200.0, y + 120.0) }
      if is_called_off { tab.press("escape") }
      tab.point_at(css(picture), x + 210.0, y + 130.0)
      tab.pointer_up()
      expect (saved_design(tab) == before) == is_called_off
    }

    tab.click("Undo")
    expect saved_design(tab) == before
  }
}
