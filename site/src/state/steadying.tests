import random
import test_tabs { BrowserTab, css, wait }
import ../helpers/edits { Edit, control_for, make }
import ../helpers/robots { heights_of }
import ../helpers/saves { install_stock_week, saved_design }
import ../helpers/screen { mood_names, open_day, open_touch_screen, teach_sorrow, time_slider }
import ../rules/expression { Expression }

with test_tabs

fn top_of(tab: BrowserTab, selector: Str) -> F64 { tab.bounding_box(css(selector)).y }

// Scrolls until the board is this far below the top of the window.
fn put_board_at(tab: BrowserTab, y: F64) {
  tab.hover(css("h1"))
  tab.scroll_by(css("h1"), 0.0, top_of(tab, ".board") - y)
}

// A page scrolls by whole pixels, and its rows don't grow by them.
fn expect_still_to_the_end(tab: BrowserTab, selector: Str) {
  top = top_of(tab, selector)
  while tab.is_visible("Pause") {
    wait(2s)
    expect (top_of(tab, selector) - top).abs() < 2.0
  }

  expect tab.is_visible("Again")
}

test "a cue that's carried through a whole story lands where the finger has stayed" {
  set_time_limit(120s)
  (width, height, board_y) = each((360, 640, 200.0), (800, 1100, 600.0))
  tab = open_touch_screen(width, height)
  tab.click("Play")
  put_board_at(tab, board_y)
  tab.finger_down(css(".board"), 348.0, 185.0)
  tab.finger_move(css(".board"), 130.0, 210.0)
  expect_still_to_the_end(tab, ".board")
  expect tab.texts(css(".hint")) == ["Let go, and a loss will lead to “Listening”."]
  tab.finger_up()
  expect saved_design(tab).follow(1, :loss) == 0
}

test "a card stays in hand as the replay grows beside the editor on a tall screen" {
  set_time_limit(120s)
  tab = open_touch_screen(1500, 1200)
  open_day(tab, :saturday)
  tab.click("Play")
  put_board_at(tab, 0.0)
  tab.point_at(css(".board"), 390.0, 120.0)
  tab.pointer_down()
  tab.point_at(css(".board"), 600.0, 300.0)
  expect_still_to_the_end(tab, ".board")
  tab.pointer_up()
  expect tab.attribute("Mood Delighted", "transform") == "translate(600 300)"
}

test "a brow that's held as a story ends can be dragged on, and is one Undo" {
  set_time_limit(120s)
  tab = open_touch_screen(800, 1100)
  tab.type(time_slider, "500")
  tab.click("Play")
  put_board_at(tab, 200.0)
  tab.click("Mood Listening")
  tab.finger_down(css(".poser svg"), -128.0, -46.0)
  tab.finger_move(css(".poser svg"), -128.0, -24.0)
  expect_still_to_the_end(tab, ".poser svg")
  tab.finger_move(css(".poser svg"), -128.0, 100.0)
  tab.finger_up()
  expect heights_of(saved_design(tab).mood(0).pose) == [-100, 0, 0, 0, 0, -100]
  tab.click("Undo")
  expect tab.is_disabled("Undo")
}

test "the editor stays still between edits, even once the control that was used has gone" {
  set_time_limit(120s)
  tab = open_touch_screen(800, 1100)
  tab.type(time_slider, "350")
  tab.click("Play")
  put_board_at(tab, 200.0)
  tab.click("Delete")
  expect_still_to_the_end(tab, ".board")
}

test "the stage stays still for someone who has scrolled back to it, or pressed Play since" {
  set_time_limit(120s)
  has_scrolled_back = each(false, true)
  tab = if has_scrolled_back { open_touch_screen(360, 640) } else { open_touch_screen(800, 1400) }
  tab.type(time_slider, "350")
  tab.click("Add a mood")
  if has_scrolled_back { tab.press("p") } else { tab.click("Play") }
  tab.scroll_by(css(".count"), 0.0, -5000.0)
  expect (top_of(tab, ".workshop") > 640.0) and top_of(tab, ".workshop") < 1400.0
  expect top_of(tab, "html") == 0.0
  expect_still_to_the_end(tab, ".scene")
}

// Taps a place in the window, whatever is there by now.
fn tap_at(tab: BrowserTab, x: F64, y: F64) {
  tab.finger_down(css("html"), x, y - top_of(tab, "html"))
  tab.finger_up()
}

test "on a phone, two taps on Redo during a story both land on it" {
  set_time_limit(120s)
  tab = open_touch_screen(390, 800)
  tab.click("Pin this robot")
  teach_sorrow(tab)
  for button in ["Add a mood", "Undo", "Undo", "Mood Listening", "Skip to the end", "Again"] {
    tab.click(button)
  }

  tab.hover(css("h1"))
  tab.scroll_by(css("h1"), 0.0, tab.bounding_box("Redo").y - 400.0)
  redo = tab.bounding_box("Redo")
  for _ in 0..2 {
    tap_at(tab, redo.x + redo.width / 2.0, redo.y + redo.height / 2.0)
    wait(500ms)
    expect (tab.bounding_box("Redo").y - redo.y).abs() < 2.0
  }

  expect mood_names(tab).size == 4 and saved_design(tab).follow(1, :loss) == 2
  expect tab.is_visible("Pause")
}

// Makes an edit to the selected mood, if it can be made, and returns how far the editor moved.
fn movement_in(tab: BrowserTab, kind: Edit, look: Expression) -> F64 {
  tab.hover(control_for(tab, kind, look) else return 0.0)
  (board, poser) = (top_of(tab, ".board"), top_of(tab, ".poser svg"))
  make(tab, kind, look: look, is_tapped: true)
  wait(200ms)
  board_moved = (top_of(tab, ".board") - board).abs()

  // The pin's own buttons come and go above the brows, and may take a line.
  if kind == :pin { return board_moved }
  max(board_moved, (top_of(tab, ".poser svg") - poser).abs())
}

// At either end of the page, there may be nowhere left to scroll to.
const screens: List<(Int, Int, F64)> = [
  (320, 640, 1500.0), (390, 800, 1500.0), (800, 1280, 9000.0), (800, 4000, 0.0),
  (1100, 1000, 0.0), (1500, 1200, 9000.0),
]

test "no edit moves the editor, on any screen, whether or not a story is playing" {
  set_time_limit(180s)
  (width, height, scroll) = each(screens)
  var rng = random.new(u64(width + height))
  tab = open_touch_screen(width, height)
  install_stock_week(tab, is_pinned: true)
  in_editor = Edit.all.filter(kind => kind != :reset)
  for is_playing in [false, true] {
    if is_playing { tab.click("Play") }
    tab.hover(css("h1"))
    tab.scroll_by(css("h1"), 0.0, scroll)
    for kind in [Edit.stock_pose, :start_here, :undo, :undo]
        + rng.sample(in_editor, in_editor.size) {
      look = Expression.all[rng.below(Expression.all.size)]
      expect movement_in(tab, kind, look) < 2.0
    }
  }
}

test "the room that kept the editor still at the top of the page goes with the story" {
  tab = open_touch_screen(800, 2400)
  tab.click("Skip to the end")
  gap = top_of(tab, ".workshop") - bottom_of_replay(tab)
  tab.click("Pin this robot")
  teach_sorrow(tab)
  tab.scroll_by(css(".count"), 0.0, -5000.0)

  // This takes the pinned robot's face out of two rows.
  tab.click("Undo")
  expect top_of(tab, ".workshop") - bottom_of_replay(tab) > gap + 10.0
  open_day(tab, :tuesday)
  expect (top_of(tab, ".workshop") - bottom_of_replay(tab) - gap).abs() < 1.0
}

fn bottom_of_replay(tab: BrowserTab) -> F64 {
  box = tab.bounding_box(css(".replay"))
  box.y + box.height
}
