// The robot as it now is, and the way back and forth through its changes. Only this module can
// save the robot, so no change escapes Undo. These are all of Undo's rules:
//
// - A change is one step, unless it's part of a burst. One that changes nothing is no step.
// - A burst is a renaming, the drag of a brow, or a run of arrow keys on one mood's brows or on its
//   card. A whole burst is one step, or none if it leaves the robot as it was.
// - A burst ends at any change that isn't part of it, at Undo or Redo, and at either end of a
//   gesture, which is a stay in the name's field or a hold on a brow.
// - That's all that ends a run of arrow keys. Waiting, selecting, playing and pinning don't.
// - A change from another tab clears the history, since undoing would erase that tab's work.
import storage
import extra/undo
import ../rules/design { Design, MoodId }
import ../rules/starter { starter_design }

pub type Burst = renaming(MoodId) | posing(MoodId) | moving(MoodId)

// A burst is kept out of `steps` until it ends, since it may come to nothing, and recording a step
// forgets all that could be redone.
data OpenBurst { kind: Burst, before: Design }

live store = storage.slot("design", starter_design(), on.outside_change: take_outside_change())
var steps = undo.History<Design>.new()
var burst: OpenBurst? = none

// How often another tab has changed the robot.
pub var outside_changes = 0

pub live present = @store.value
pub live is_unreadable = @store.is_unreadable

// A burst that has changed something counts as the latest step, though it isn't recorded yet.
live has_open_step = @burst is some(open) and open.before != @present
pub live can_undo = @has_open_step or @steps.can_undo()
pub live can_redo = not @has_open_step and @steps.can_redo()

pub fn change(make_change: fn(edit Design), part_of: Burst? = none) {
  var changed = copy @present
  make_change(edit changed)
  if changed == @present { return }
  if part_of != @burst?.kind {
    end_burst()
    @burst = part_of.map(kind => OpenBurst { kind, before: @present })
  }

  if part_of is none { @steps.record(@present) }
  @store.set(changed)
}

fn end_burst() {
  if @burst.take() is some(ended) and ended.before != @present { @steps.record(ended.before) }
}

// A gesture doesn't join what came before it. Calling off a drag would otherwise take back the
// arrow keys before it too, and a field that went with its mood was never told that it was left.
pub fn begin_gesture() { end_burst() }

// Nor does it join what comes next, such as arrow keys on the brow that was just dragged.
pub fn end_gesture() { end_burst() }

// Takes back whatever the gesture has changed, and leaves no step.
pub fn call_off_gesture() {
  if @burst.take() is some(ended) { @store.set(ended.before) }
}

// A shortcut can ask for either of these while its button is disabled, and that ends no burst.
pub fn step_back() {
  if @can_undo {
    travel((edit history, edit robot) => history.undo(edit robot))
  }
}

pub fn step_forward() {
  if @can_redo {
    travel((edit history, edit robot) => history.redo(edit robot))
  }
}

fn travel(step: fn(edit undo.History<Design>, edit Design) -> Bool) {
  end_burst()
  var robot = copy @present
  if step(edit @steps, edit robot) { @store.set(robot) }
}

fn take_outside_change() {
  @steps.clear()
  @burst = none
  @outside_changes += 1
}
