// One story, heard by one design: what the robot did, and what the visitor made of it.
import ./cue { Cue }
import ./design { Design }
import ./expression { read_face }
import ./face { is_within_reach }
import ./feeling { Feeling, Verdict, judge }
import ./robot { Frame, listen }
import ./script { Script }

// What happened when the visitor looked up after a sentence.
pub data Glance { feeling: Feeling, robot: Frame, verdict: Verdict }

// There's a frame for each tick of the script, and a glance for each of its lines.
pub type Visit {
  pub readonly script: Script,
  pub readonly frames: List<Frame>,
  pub readonly glances: List<Glance>,
}
  claim @frames.size == @script.sounds.size and @glances.size == @script.lines.size
  claim every tick in 1..@frames.size {
    is_within_reach(@frames[tick - 1].face, @frames[tick].face, 1)
  }
  // A visitor judges the face that's showing at that very tick, and not the pose it's heading for,
  // against all that they have said by then, and nothing that comes later.
  claim every i, glance in @glances { glance.robot == @frames[@script.lines[i].glance] }
  claim every i, glance in @glances {
    glance.feeling == feeling_from(@script.sounds[..@script.lines[i].glance])
  }
  claim every glance in @glances {
    glance.verdict == judge(glance.feeling, read_face(glance.robot.face))
  }

// What someone feels once they've said all this. Every cue counts, wherever the sentences end.
spec fn feeling_from(sounds: [Cue?]) -> Feeling {
  if sounds.is_empty() { return :settled }
  feeling_from(sounds[..sounds.size - 1]).after(sounds[sounds.size - 1])
}

pub fn Visit.new(design: Design, script: Script) -> Visit {
  claim result.script == script and result.frames == listen(design, script.sounds)

  frames = listen(design, script.sounds)
  var feeling = Feeling.settled, said = 0, glances = List<Glance>()
  for at, line in script.lines {
    invariant glances.size == at and said == if at == 0 { 0 } else { script.lines[at - 1].glance }
    invariant feeling == feeling_from(script.sounds[..said])

    while said < line.glance {
      invariant 0 <= said <= line.glance and feeling == feeling_from(script.sounds[..said])

      feeling = feeling.after(script.sounds[said])
      said += 1
    }

    robot = frames[line.glance]
    glances.push(Glance { feeling, robot, verdict: judge(feeling, read_face(robot.face)) })
  }

  Visit { script, frames, glances }
}

pub fn Visit.verdicts(self) -> List<Verdict> {
  claim result.size == @glances.size
    and every i, verdict in result { verdict == @glances[i].verdict }

  @glances.map(glance => glance.verdict)
}

// The speed limit as a player meets it: between any two moments of a story, however many moods the
// robot goes through, no brow gets farther than its motor could have taken it.
pub proof fn no_brow_outruns_its_motor(visit: Visit, earlier: Size, later: Size) {
  require earlier <= later < visit.frames.size
  claim is_within_reach(visit.frames[earlier].face, visit.frames[later].face, later - earlier)

  if later > earlier { no_brow_outruns_its_motor(visit, earlier, later - 1) }
}

// Once someone has told of a loss that they mind, they grieve until they pause.
proof fn grief_lasts(sounds: [Cue?], loss: Size, now: Size) {
  require loss < now <= sounds.size
  require sounds[loss] == :loss and not feeling_from(sounds[..loss]).is_cross()
  require every tick in loss..now { sounds[tick] != :pause }
  claim feeling_from(sounds[..now]).is_raw()

  if now > loss + 1 { grief_lasts(sounds, loss, now - 1) }
}

// The harm that the game is about. From the tick of such a loss, a cheerful face hurts them at
// every glance until they've paused, whatever else they say meanwhile, in that sentence or another.
pub proof fn a_smile_at_a_funeral_hurts(visit: Visit, loss: Size, line: Size) {
  require line < visit.glances.size and loss < visit.script.lines[line].glance
  require visit.script.sounds[loss] == :loss
  require not feeling_from(visit.script.sounds[..loss]).is_cross()
  require every tick in loss..visit.script.lines[line].glance {
    visit.script.sounds[tick] != :pause
  }

  claim visit.glances[line].feeling.is_raw()
  claim if read_face(visit.glances[line].robot.face).expression is :delighted | :amused {
    visit.glances[line].verdict == :hurt
  }

  grief_lasts(visit.script.sounds, loss, visit.script.lines[line].glance)
}

proof fn anger_lasts(sounds: [Cue?], complaint: Size, now: Size) {
  require complaint < now <= sounds.size
  require sounds[complaint] == :complaint and not feeling_from(sounds[..complaint]).is_raw()
  require every tick in complaint..now { sounds[tick] is not some(:loss | :joke) }
  claim feeling_from(sounds[..now]).is_cross()

  if now > complaint + 1 { anger_lasts(sounds, complaint, now - 1) }
}

// The same for anger. Once a complaint has made someone cross, a cheerful face hurts them at every
// glance until they've told of a loss or made a joke, however long they pause.
pub proof fn a_smile_at_a_grievance_hurts(visit: Visit, complaint: Size, line: Size) {
  require line < visit.glances.size and complaint < visit.script.lines[line].glance
  require visit.script.sounds[complaint] == :complaint
  require not feeling_from(visit.script.sounds[..complaint]).is_raw()
  require every tick in complaint..visit.script.lines[line].glance {
    visit.script.sounds[tick] is not some(:loss | :joke)
  }

  claim visit.glances[line].feeling.is_cross()
  claim if read_face(visit.glances[line].robot.face).expression is :delighted | :amused {
    visit.glances[line].verdict == :hurt
  }

  anger_lasts(visit.script.sounds, complaint, visit.script.lines[line].glance)
}

// Only a complaint makes anyone cross, so someone who hasn't made one minds every loss.
pub proof fn nobody_is_cross_without_a_complaint(sounds: [Cue?]) {
  require every sound in sounds { sound != :complaint }
  claim not feeling_from(sounds).is_cross()

  if sounds.size > 0 {
    nobody_is_cross_without_a_complaint(sounds[..sounds.size - 1])
  }
}
