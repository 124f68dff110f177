// Runs a design. This is the only code that decides the robot's mood and face during a story.
import ./cue { Cue }
import ./design { Design, Exit, MoodId }
import ./face { Face, is_within_reach }

// The robot at one tick. Its mood changes at once, and its face trails behind.
pub data Frame { mood: MoodId, face: Face }

// One tick, as the brief has it: a cue follows its arrow if there is one, nothing else changes the
// mood, and the brows take one step toward that mood's pose.
pub spec fn is_next(design: Design, before: Frame, sound: Cue?, after: Frame) -> Bool {
  arrow = if sound is some(cue) { design.arrows.get(Exit { from: before.mood, cue }) } else { none }
  after.mood == (arrow else before.mood)
    and design.moods.get(after.mood) is some(mood)
    and after.face == before.face.step_toward(mood.pose)
}

// The robot at each tick of a story. It begins in its starting mood, with that mood's pose.
pub fn listen(design: Design, sounds: [Cue?]) -> List<Frame> {
  claim result.size == sounds.size
  claim every frame in result { design.moods.has(frame.mood) }
  claim if sounds.size > 0 {
    result[0] == Frame { mood: design.start, face: design.mood(design.start).pose }
  }

  claim every tick in 1..result.size {
    is_next(design, result[tick - 1], sounds[tick], result[tick])
  }

  claim every tick in 1..result.size {
    is_within_reach(result[tick - 1].face, result[tick].face, 1)
  }

  if sounds.is_empty() { return [] }
  var frames: List<Frame> = [Frame { mood: design.start, face: design.mood(design.start).pose }]
  for tick in 1..sounds.size { frames.push(advance(design, frames[tick - 1], sounds[tick])) }
  frames
}

fn advance(design: Design, frame: Frame, sound: Cue?) -> Frame {
  require design.moods.has(frame.mood)

  mood = if sound is some(cue) { design.follow(frame.mood, cue) } else { frame.mood }
  Frame { mood, face: frame.face.step_toward(design.mood(mood).pose) }
}
