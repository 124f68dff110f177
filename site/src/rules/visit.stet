// One story, heard by one design: what the robot did, and what the visitor made of it.
import ./design { Design }
import ./expression { read_face }
import ./face { is_within_reach }
import ./feeling { Feeling, Verdict, judge }
import ./robot { Frame, listen }
import ./script { Script, Word }

// What happened when the visitor looked up after a sentence.
pub data Glance { feeling: Feeling, robot: Frame, verdict: Verdict }

// There's a frame for each tick of the script, and a glance for each of its lines.
pub type Visit {
  pub readonly script: Script,
  pub readonly frames: List<Frame>,
  pub readonly glances: List<Glance>,
}
  claim @frames.size == @script.sounds.size and @glances.size == @script.lines.size
  claim every tick in 1..@frames.size {
    is_within_reach(@frames[tick - 1].face, @frames[tick].face, 1)
  }
  // A visitor judges the face that's showing at that very tick, and not the pose it's heading for,
  // against all that they have said by then, and nothing that comes later.
  claim every i, glance in @glances { glance.robot == @frames[@script.lines[i].glance] }
  claim every i, glance in @glances { glance.feeling == feeling_from(words_in(@script, i + 1)) }
  claim every glance in @glances {
    glance.verdict == judge(glance.feeling, read_face(glance.robot.face))
  }

// The words of a story's first few sentences.
spec fn words_in(script: Script, sentences: Int) -> [Word] {
  script.lines[..sentences].flat_map(line => line.words)
}

// What someone feels once they've said all this. Every word counts, wherever the sentences end.
spec fn feeling_from(said: [Word]) -> Feeling {
  if said.is_empty() { return :settled }
  feeling_from(said[..said.size - 1]).after_saying(said[said.size - 1])
}

pub fn Visit.new(design: Design, script: Script) -> Visit {
  claim result.script == script and result.frames == listen(design, script.sounds)

  frames = listen(design, script.sounds)
  var feeling = Feeling.settled, glances = List<Glance>()
  for at, line in script.lines {
    invariant glances.size == at and feeling == feeling_from(words_in(script, at))

    for said, word in line.words {
      invariant feeling == feeling_from(words_in(script, at) + line.words[..said])

      feeling = feeling.after_saying(word)
    }

    robot = frames[line.glance]
    glances.push(Glance { feeling, robot, verdict: judge(feeling, read_face(robot.face)) })
  }

  Visit { script, frames, glances }
}

pub fn Visit.verdicts(self) -> List<Verdict> {
  claim result.size == @glances.size
    and every i, verdict in result { verdict == @glances[i].verdict }

  @glances.map(glance => glance.verdict)
}

// The speed limit as a player meets it: between any two moments of a story, however many moods the
// robot goes through, no brow gets farther than its motor could have taken it.
pub proof fn no_brow_outruns_its_motor(visit: Visit, earlier: Size, later: Size) {
  require earlier <= later < visit.frames.size
  claim is_within_reach(visit.frames[earlier].face, visit.frames[later].face, later - earlier)

  if later > earlier { no_brow_outruns_its_motor(visit, earlier, later - 1) }
}

// They mind a grave loss whatever came before it, and any other unless they were cross.
spec fn is_minded(said: [Word], loss: Size) -> Bool {
  said[loss].is_grave_loss()
    or (said[loss].cue == :loss and not feeling_from(said[..loss]).is_cross())
}

// Once someone has told of a loss that they mind, they grieve until they pause.
proof fn grief_lasts(said: [Word], loss: Size, now: Int) {
  require loss < now <= said.size and is_minded(said, loss)
  require every i in loss..now { said[i].cue != :pause }
  claim feeling_from(said[..now]).is_raw()

  if now > loss + 1 { grief_lasts(said, loss, now - 1) }
}

// The harm that the game is about. From the word for such a loss, a cheerful face hurts them at
// every glance until they've paused, whatever else they say meanwhile, in that sentence or another.
pub proof fn a_smile_at_a_funeral_hurts(visit: Visit, loss: Size, line: Size) {
  require line < visit.glances.size

  spec said = words_in(visit.script, line + 1)

  require loss < said.size and is_minded(said, loss)
  require every i in loss..said.size { said[i].cue != :pause }

  claim visit.glances[line].feeling.is_raw()
  claim if read_face(visit.glances[line].robot.face).expression is :delighted | :amused {
    visit.glances[line].verdict == :hurt
  }

  grief_lasts(said, loss, said.size)
}

proof fn anger_lasts(said: [Word], complaint: Size, now: Int) {
  require complaint < now <= said.size
  require said[complaint].cue == :complaint and not feeling_from(said[..complaint]).is_raw()
  require every i in complaint..now { said[i].cue is not some(:loss | :joke) }
  claim feeling_from(said[..now]).is_cross()

  if now > complaint + 1 { anger_lasts(said, complaint, now - 1) }
}

// The same for anger. Once a complaint has made someone cross, a cheerful face hurts them at every
// glance until they've told of a loss or made a joke, however long they pause.
pub proof fn a_smile_at_a_grievance_hurts(visit: Visit, complaint: Size, line: Size) {
  require line < visit.glances.size

  spec said = words_in(visit.script, line + 1)

  require complaint < said.size and said[complaint].cue == :complaint
  require not feeling_from(said[..complaint]).is_raw()
  require every i in complaint..said.size { said[i].cue is not some(:loss | :joke) }

  claim visit.glances[line].feeling.is_cross()
  claim if read_face(visit.glances[line].robot.face).expression is :delighted | :amused {
    visit.glances[line].verdict == :hurt
  }

  anger_lasts(said, complaint, said.size)
}

// Only a complaint makes anyone cross, so someone who hasn't made one minds every loss.
pub proof fn nobody_is_cross_without_a_complaint(said: [Word]) {
  require every word in said { word.cue != :complaint }
  claim not feeling_from(said).is_cross()

  if said.size > 0 { nobody_is_cross_without_a_complaint(said[..said.size - 1]) }
}
