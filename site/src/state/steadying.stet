// Keeps the editor still for someone who is working in it. On a phone it's under the stage and the
// replay, which a story or an edit can lengthen, and a browser would keep those still instead.
import browser
import page
import ./pin
import ./theater
import ./workshop

const editor = ".workshop"

// Whether the editor was the last thing to be pressed or focused.
var is_in_use = false

// Blank space above the editor and below the page, for when there's nowhere left to scroll to.
pub var room_above = 0.0
pub var room_below = 0.0

pub fn note_use(event: Event?) {
  @is_in_use = event?.target?.as<Element>()?.closest(editor) is not none
}

// A file's tasks start before the page is drawn, so this measures on both sides of each change.
task hold_editor_still {
  restart on theater.tick, workshop.design, pin.robot

  if not @is_in_use { return }
  before = page.rect(editor) else return
  if before.y >= F64(Window.size().1) or before.y + before.height <= 0.0 { return }
  await next_draw()
  scroll_editor_to(before.y)

  // Less than a pixel, of the page's or the screen's, is only rounding.
  still_off = distance_below(before.y)
  if still_off.abs() * min(window.device_pixel_ratio, 1.0) < 1.0 { return }
  if still_off < 0.0 { @room_above -= still_off } else { @room_below += still_off }
  await next_draw()
  scroll_editor_to(before.y)
}

task close_up_for_another_story {
  restart on theater.visitor

  (@room_above, @room_below) = (0.0, 0.0)
}

// On a wide screen the editor sticks to the top for part of the way, so one scroll may fall short.
// A zoomed page may have no position that's exact, so this never turns back. It therefore stops at
// the page's end, if not before.
fn scroll_editor_to(y: F64) {
  way = if distance_below(y) > 0.0 { 1.0 } else { -1.0 }
  while distance_below(y) * way > 0.5 {
    from = window.scroll_y
    window.scroll_by(top: distance_below(y).round(), behavior: :instant)
    if (window.scroll_y - from) * way <= 0.0 { return }
  }
}

fn distance_below(y: F64) -> F64 {
  (page.rect(editor) else panic("the editor is always drawn")).y - y
}
