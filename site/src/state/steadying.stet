// Keeps the editor still for someone who is working in it. On a phone it's under the stage and the
// replay, which a story or an edit can lengthen, and a browser would keep those still instead.
import browser
import page
import ./pin
import ./theater
import ./workshop

const editor = ".workshop"

// Whether the editor was the last thing to be pressed or focused.
var is_in_use = false

// Blank space above the editor and below the page, for when there's nowhere left to scroll to.
pub var room_above = 0.0
pub var room_below = 0.0

pub fn note_use(event: Event?) {
  @is_in_use = event?.target?.as<Element>()?.closest(editor) is not none
}

// A file's tasks start before the page is drawn, so this measures on both sides of each change.
// Scrolling usually puts the editor back. At either end of the page, it has to be given room first.
task hold_editor_still {
  restart on theater.tick, workshop.design, pin.robot

  y = top_to_hold() else return
  await scroll_once_drawn(y)
  if add_room_to_reach(y) { await scroll_once_drawn(y) }
}

task close_up_for_another_story {
  restart on theater.visitor

  (@room_above, @room_below) = (0.0, 0.0)
}

// Where the editor's top is in the window, if it's in use and any of it is in view.
fn top_to_hold() -> F64? {
  if not @is_in_use { return none }
  box = try page.rect(editor)
  if box.y >= F64(Window.size().1) or box.y + box.height <= 0.0 { none } else { box.y }
}

// Returns false if scrolling has put the editor's top at `y` already.
fn add_room_to_reach(y: F64) -> Bool {
  too_low_by = distance_below(y)

  // Less than a pixel, of the page's or the screen's, is only rounding.
  if too_low_by.abs() * min(window.device_pixel_ratio, 1.0) < 1.0 { return false }
  if too_low_by > 0.0 {
    // The page has scrolled to its end, and needs to be longer to scroll the editor any higher.
    @room_below += too_low_by
  } else {
    // The page has scrolled to its top, so only space above the editor can bring it down.
    @room_above -= too_low_by
  }

  true
}

// Waits for the page to be drawn, and then scrolls until the editor's top is at `y`, if it can.
// On a wide screen the editor sticks to the top for part of the way, so one scroll may fall short.
// A zoomed page may have no position that's exact, so this never turns back. It therefore stops at
// the page's end, if not before.
fn scroll_once_drawn(y: F64) {
  await next_draw()
  way = if distance_below(y) > 0.0 { 1.0 } else { -1.0 }
  while distance_below(y) * way > 0.5 {
    from = window.scroll_y
    window.scroll_by(top: distance_below(y).round(), behavior: :instant)
    if (window.scroll_y - from) * way <= 0.0 { return }
  }
}

fn distance_below(y: F64) -> F64 {
  (page.rect(editor) else panic("the editor is always drawn")).y - y
}
