// Every kind of edit, for the tests that try them all or choose among them at random.
import test_tabs { BrowserTab, css }
import ../rules/expression { Expression }
import ./screen { name_field, reset, resting_y }

// Those that need a mood go to the one that's selected. `pin` unpins if there's a pin already, and
// is the only one that leaves the robot as it is.
pub type Edit =
  | stock_pose
  | key_brow
  | drag_brow
  | start_here
  | move_arrow
  | rename
  | nudge_card
  | add_mood
  | delete
  | undo
  | redo
  | reset
  | back_to_pinned
  | pin

pub fn Edit.replaces_robot(self) -> Bool { self is :reset | :back_to_pinned }

const brow_end = "The left brow's left end"

// The control that an edit begins at, or none if the edit can't be made just now.
pub fn control_for(tab: BrowserTab, kind: Edit, look: Expression) -> Text? {
  control: Text = match kind {
    :stock_pose => "Pose as {look.name}"
    :key_brow => brow_end
    :drag_brow => css(".poser svg")
    :start_here => "Start here"
    :move_arrow => "On a loss"
    :rename => name_field
    :nudge_card => css(".mood[aria-pressed=true]")
    :add_mood => "Add a mood"
    :delete => "Delete"
    :undo => "Undo"
    :redo => "Redo"
    :reset => "How to play"
    :back_to_pinned => "Back to pinned"
    :pin => if tab.is_visible("Unpin") { "Unpin" } else { "Pin this robot" }
  }

  if tab.is_visible(control) and not tab.is_disabled(control) { control } else { none }
}

// Makes an edit, if it can be made. `look` is for a stock pose, and `is_tapped` for a button.
pub fn make(tab: BrowserTab, kind: Edit, look: Expression = :outraged, is_tapped: Bool = false) {
  control = control_for(tab, kind, look) else return
  match kind {
    :key_brow => for _ in 0..3 { tab.press_in(control, "pagedown") }
    :drag_brow => drag_toward_rest(tab, control)
    :move_arrow => choose_another(tab, control)
    :rename => tab.type(control, next_name(tab.value(control)))
    :nudge_card => tab.press_in(control, "left")
    :reset => reset(tab)
    else => if is_tapped { tab.tap(control) } else { tab.click(control) }
  }
}

// It takes two moves, so it's several changes. A brow that's at rest goes down.
fn drag_toward_rest(tab: BrowserTab, poser: Str) {
  y = tab.attribute(brow_end, "cy")?.to_float() else panic("the handle has no place")
  way = if y > resting_y { -10.0 } else { 10.0 }
  tab.point_at(poser, -128.0, y)
  tab.pointer_down()
  for part in [0.5, 1.0] { tab.point_at(poser, -128.0, y + part * way) }
  tab.pointer_up()
}

// Aims a cue at the last mood in its menu, or removes its arrow if it leads there already.
fn choose_another(tab: BrowserTab, menu: Str) {
  before = tab.value(menu)
  last = tab.texts(css("[aria-label='{menu}'] option")).last() else panic("the menu is empty")
  tab.focus(menu)
  tab.type(menu, last)
  if tab.value(menu) == before { tab.type(menu, "stay") }
}

// Each name is as wide as a name can be, and differs from the one before.
fn next_name(name: Str) -> Text {
  number = name.cut_last(' ').1?.to_int() else 0
  " {number + 1}".pad_start(14, fill: 'W')
}

// While the editor is in use, the page measures it at each tick, which slows a long session.
pub fn leave_editor(tab: BrowserTab) { tab.focus(css(".play")) }
