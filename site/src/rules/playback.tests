import ../helpers/robots { all_at, robot_posed }
import ./face
import ./script { Script }

// A robot that holds one pose hears this. The glances are at ticks 21 and 83, and the end is
// at 123.
fn visit_with(pose: Face) -> Visit { Visit(robot_posed([pose]), Script(["Won", "Died"])) }

// The scenes to the end of the story, if the pose is changed at a tick.
fn scenes_after_edit(from: Face, to: Face, tick: Size) -> List<Scene> {
  edited = visit_with(to)
  var scenes: List<Scene> = [scene_at(visit_with(from), tick)]
  while scenes[scenes.size - 1].tick < 123 {
    scenes.push(next_scene(edited, scenes[scenes.size - 1]))
  }

  scenes
}

fn ticks_waited_at(scenes: [Scene]) -> List<Int> {
  scenes.filter(scene => scene.is_waiting).map(scene => Int(scene.tick))
}

test "brows that can catch up by the next glance don't hold up the story" {
  scenes = scenes_after_edit(all_at(0), all_at(20), 1)
  expect ticks_waited_at(scenes).is_empty() and scenes.size == 123
  expect scenes[19].face == all_at(19) and scenes[20].face == all_at(20) and scenes[20].tick == 21
}

test "a glance waits for just as long as the brows need" {
  expect ticks_waited_at(scenes_after_edit(all_at(0), all_at(21), 1)) == [20]
  expect ticks_waited_at(scenes_after_edit(all_at(-100), all_at(100), 20)) == List.filled(199, 20)
}

test "a visitor who has looked up keeps their reaction, and judges the new face next time" {
  scenes = scenes_after_edit(all_at(100), all_at(0), 21)
  for scene in scenes {
    expect scene.reaction?.verdict == match scene.tick {
      21..=61 => some(:touched)
      62..=82 => none
      else => some(:puzzled)
    }
  }
}

test "after the last glance, the end waits for the brows, and then has the new verdict" {
  scenes = scenes_after_edit(all_at(100), all_at(0), 90)
  expect ticks_waited_at(scenes) == List.filled(67, 122)
  expect scenes[scenes.size - 2].reaction?.verdict == :hurt
  expect scenes[scenes.size - 1].reaction?.verdict == :puzzled
}

test "any change of pose ends with the replay's scene, after eight seconds' wait at most" (
  from: Face,
  to: Face,
  tick: u8,
) {
  scenes = scenes_after_edit(from, to, tick % 123)
  expect scenes.last() == scene_at(visit_with(to), 123) and ticks_waited_at(scenes).size < 200
}
