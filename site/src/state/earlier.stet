// The earlier robots: those that have been replaced or unpinned. Undo isn't enough to get one back,
// since a reload or another tab clears it.
import json { Json }
import storage
import ../rules/design { Design }
import ../rules/starter { starter_design }

// The oldest is first. One that's brought back stays here too, as that may be undone.
data EarlierRobots is Json { robots: List<Design> = [] }

// Players' saves are already under this key.
live store = storage.slot("shelf", EarlierRobots {})

pub live robots = @store.value.robots
pub live is_unreadable = @store.is_unreadable

// Adds a robot, unless it's here already or a reset would bring it back. Returns false if there's
// no room.
pub fn add(robot: Design) -> Bool {
  if robot == starter_design() { return true }
  was_added = @store.change(it => {
    if it.robots.has(robot) { return false }
    it.robots.push(robot)
    true
  })

  if not @store.has_failed { return true }

  // Otherwise its row would show until a reload, as if it were safe.
  if was_added { remove(robot) }
  false
}

// It goes by the robot and not its row, since another tab may have changed the list.
pub fn remove(robot: Design) {
  @store.change(it => it.robots.retain(other => other != robot))
}
