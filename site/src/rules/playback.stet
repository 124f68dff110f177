// Plays a visit a tick at a time. An edit may swap the visit for another between any two ticks, and
// then the brows on the stage have to catch up with it.
import ./face { Face, is_within_reach, ticks_per_second }
import ./replay { reaction_at }
import ./visit { Glance, Visit }

// What's on the stage. While `is_waiting`, the story is held up for the brows.
pub data Scene { tick: Size, face: Face, reaction: Glance?, is_waiting: Bool = false }

// The stage as the replay has it.
pub fn scene_at(visit: Visit, tick: Size) -> Scene {
  require tick < visit.frames.size
  claim result.tick == tick and result.face == visit.frames[tick].face and not result.is_waiting
  claim result.reaction == reaction_at(visit, tick)

  Scene { tick, face: visit.frames[tick].face, reaction: reaction_at(visit, tick) }
}

// The stage 1/25 of a second later, whichever robot `before` was played with.
pub fn next_scene(visit: Visit, before: Scene) -> Scene {
  require before.tick + 1 < visit.frames.size
  spec next = before.tick + 1
  spec to_go = before.face.ticks_to(visit.frames[next].face)
  spec is_glance = any line in visit.script.lines { line.glance == next }
  spec is_end = next == visit.frames.size - 1

  // No brow jumps, and no tick of the story is skipped or gone back to.
  claim is_within_reach(before.face, result.face, 1)
  claim result.tick == if result.is_waiting { before.tick } else { next }

  // The brows make for the replay's at full speed, and only a glance or the end waits for them.
  claim result.face.ticks_to(visit.frames[next].face) == max(0, to_go - 1)
  claim result.is_waiting == ((is_glance or is_end) and to_go > 1)

  // A visitor judges the face that's on the stage as they look up, and gives the replay's verdict.
  claim every i, line in visit.script.lines {
    if line.glance == next and result.tick == next {
      result.reaction == visit.glances[i] and visit.glances[i].robot.face == result.face
    }
  }

  // Otherwise they go on with the reaction that they had, until they speak again.
  claim if result.is_waiting { result.reaction == before.reaction }
  claim if not is_glance and not is_end {
    result.reaction == if reaction_at(visit, next) is none { none } else { before.reaction }
  }

  // The story ends as if it had been this robot's all along.
  claim if result.tick == visit.frames.size - 1 { result == scene_at(visit, result.tick) }

  due = scene_at(visit, before.tick + 1)
  face = before.face.step_toward(due.face)
  is_judged =
    due.tick == visit.frames.size - 1 or visit.script.lines.any(line => line.glance == due.tick)
  if not is_judged {
    return Scene {
      ..due,
      face,
      reaction: if due.reaction is none { none } else { before.reaction },
    }
  }

  if face == due.face { due } else { Scene { ..before, face, is_waiting: true } }
}

// If nothing has been edited, or the stage has caught up, it stays with the replay and never waits.
pub proof fn the_stage_keeps_up(visit: Visit, tick: Size) {
  require tick + 1 < visit.frames.size
  claim next_scene(visit, scene_at(visit, tick)) == scene_at(visit, tick + 1)
}

spec fn goes_on_within(visit: Visit, scene: Scene, ticks: Int) -> Bool {
  if ticks <= 0 or scene.tick + 1 >= visit.frames.size { return false }
  next = next_scene(visit, scene)
  next.tick > scene.tick or goes_on_within(visit, next, ticks - 1)
}

proof fn a_wait_ends_with_the_brows(visit: Visit, scene: Scene, ticks: Int) {
  require scene.tick + 1 < visit.frames.size
  require ticks >= max(1, scene.face.ticks_to(visit.frames[scene.tick + 1].face))
  claim goes_on_within(visit, scene, ticks)

  if ticks > 1 and next_scene(visit, scene).is_waiting {
    a_wait_ends_with_the_brows(visit, next_scene(visit, scene), ticks - 1)
  }
}

// No edit can leave a story stuck. Unless there's another, it goes on within eight seconds.
pub proof fn no_story_gets_stuck(visit: Visit, scene: Scene) {
  require scene.tick + 1 < visit.frames.size
  claim goes_on_within(visit, scene, 8 * ticks_per_second)

  a_wait_ends_with_the_brows(visit, scene, 8 * ticks_per_second)
}
