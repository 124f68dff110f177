// One story, heard by one design: what the robot did, and what the visitor made of it.
import ./cue { Cue }
import ./design { Design }
import ./expression { read_face }
import ./face { is_within_reach }
import ./feeling { Feeling, Verdict, judge }
import ./robot { Frame, listen }
import ./script { Line, Script }

// What happened when the visitor looked up after a sentence.
pub data Glance { feeling: Feeling, robot: Frame, verdict: Verdict }

// There's a frame for each tick of the script, and a glance for each of its lines.
pub type Visit {
  pub readonly script: Script,
  pub readonly frames: List<Frame>,
  pub readonly glances: List<Glance>,
}
  claim @frames.size == @script.sounds.size and @glances.size == @script.lines.size
  claim every tick in 1..@frames.size {
    is_within_reach(@frames[tick - 1].face, @frames[tick].face, 1)
  }
  // A visitor judges the face that's showing at that very tick, and not the pose it's heading for,
  // against the sentences up to this one, and none that come later.
  claim every i, glance in @glances { glance.robot == @frames[@script.lines[i].glance] }
  claim every i, glance in @glances { glance.feeling == feeling_after(@script.lines[..i + 1]) }
  claim every i, glance in @glances {
    glance.feeling == feeling_from(@script.sounds[..@script.lines[i].glance])
  }
  claim every glance in @glances {
    glance.verdict == judge(glance.feeling, read_face(glance.robot.face))
  }

// What someone feels once they've said all this. Every cue counts, wherever the sentences end.
spec fn feeling_from(sounds: [Cue?]) -> Feeling {
  if sounds.is_empty() { return :settled }
  feeling_from(sounds[..sounds.size - 1]).after(sounds[sounds.size - 1])
}

spec fn feeling_after(said: [Line]) -> Feeling {
  last = said.last() else return :settled
  feeling_after(said[..said.size - 1]).after(last.gist())
}

pub fn Visit.new(design: Design, script: Script) -> Visit {
  claim result.script == script and result.frames == listen(design, script.sounds)

  frames = listen(design, script.sounds)
  var feeling = Feeling.settled, glances = List<Glance>()
  for at, line in script.lines {
    invariant glances.size == at and feeling == feeling_after(script.lines[..at])

    feeling = feeling.after(line.gist())
    robot = frames[line.glance]
    glances.push(Glance { feeling, robot, verdict: judge(feeling, read_face(robot.face)) })
  }

  Visit { script, frames, glances }
}

pub fn Visit.verdicts(self) -> List<Verdict> {
  claim result.size == @glances.size
    and every i, verdict in result { verdict == @glances[i].verdict }

  @glances.map(glance => glance.verdict)
}

// The speed limit as a player meets it: between any two moments of a story, however many moods the
// robot goes through, no brow gets farther than its motor could have taken it.
pub proof fn no_brow_outruns_its_motor(visit: Visit, earlier: Size, later: Size) {
  require earlier <= later < visit.frames.size
  claim is_within_reach(visit.frames[earlier].face, visit.frames[later].face, later - earlier)

  if later > earlier { no_brow_outruns_its_motor(visit, earlier, later - 1) }
}

// The harm that the game is about. Once someone has told of a loss that they mind, a cheerful face
// hurts them at every glance until they've paused, whatever else they say meanwhile.
pub proof fn a_smile_at_a_funeral_hurts(visit: Visit, loss: Size, now: Size) {
  require loss <= now < visit.glances.size
  require visit.script.lines[loss].gist() == :loss
  require not feeling_after(visit.script.lines[..loss]).is_cross()
  require every i in loss..=now { visit.script.lines[i].gist() != :pause }
  claim visit.glances[now].feeling.is_raw()
  claim if read_face(visit.glances[now].robot.face).expression is :delighted | :amused {
    visit.glances[now].verdict == :hurt
  }

  if now > loss { a_smile_at_a_funeral_hurts(visit, loss, now - 1) }
}

// The same for anger. Once a complaint has made someone cross, a cheerful face hurts them at every
// glance until they've told of a loss or made a joke, however long they pause.
pub proof fn a_smile_at_a_grievance_hurts(visit: Visit, complaint: Size, now: Size) {
  require complaint <= now < visit.glances.size
  require visit.script.lines[complaint].gist() == :complaint
  require not feeling_after(visit.script.lines[..complaint]).is_raw()
  require every i in complaint..=now { visit.script.lines[i].gist() is not some(:loss | :joke) }
  claim visit.glances[now].feeling.is_cross()
  claim if read_face(visit.glances[now].robot.face).expression is :delighted | :amused {
    visit.glances[now].verdict == :hurt
  }

  if now > complaint { a_smile_at_a_grievance_hurts(visit, complaint, now - 1) }
}

// Only a complaint makes anyone cross, so someone who hasn't made one minds every loss.
pub proof fn nobody_is_cross_without_a_complaint(said: [Line]) {
  require every line in said { line.gist() != :complaint }
  claim not feeling_after(said).is_cross()

  if said.size > 0 { nobody_is_cross_without_a_complaint(said[..said.size - 1]) }
}
