// What the replay shows about a visit: how the face changed, and why a glance went badly.
import ./cue { Cue }
import ./design { Design, Exit, MoodId }
import ./expression { Expression, read_face }
import ./feeling { Feeling, judge }
import ./robot { Frame }
import ./script { Script }
import ./visit { Glance, Visit }

// A stretch of ticks, from `from` up to but not including `to`, with one look throughout.
pub data Span { from: Size, to: Size, expression: Expression, is_faint: Bool = false }

// Whether the spans run end to end, from the first tick up to `end`.
spec fn is_unbroken(spans: [Span], end: Int) -> Bool {
  (spans.last()?.to else 0) == end and every i, span in spans {
    span.from < span.to <= end and span.from == if i == 0 { 0 } else { spans[i - 1].to }
  }
}

spec fn is_true_to(span: Span, frame: Frame) -> Bool {
  seen = read_face(frame.face)
  span.expression == seen.expression and span.is_faint == seen.is_faint()
}

// The looks that were really on the robot's face.
pub fn looks_shown(visit: Visit) -> List<Span> {
  claim is_unbroken(result, visit.frames.size)
  claim every span in result {
    every tick in span.from..span.to { is_true_to(span, visit.frames[tick]) }
  }

  var spans = List<Span>()
  for tick, frame in visit.frames {
    reading = read_face(frame.face)
    (expression, is_faint) = (reading.expression, reading.is_faint())
    if edit spans.last() is some(last)
        and last.expression == expression
        and last.is_faint == is_faint {
      last.to = tick + 1
    } else {
      spans.push(Span { from: tick, to: tick + 1, expression, is_faint })
    }
  }

  spans
}

// The look that the visitor hoped for during each sentence.
pub fn looks_hoped_for(visit: Visit) -> List<Span> {
  lines = visit.script.lines
  List.filled_by(lines.size, i => Span {
    from: lines[i].starts,
    to: lines.get(i + 1)?.starts else visit.frames.size,
    expression: visit.glances[i].feeling.hopes_for,
  })
}

// The sentence that's being said or reacted to, which is none before the story begins.
pub fn line_at(visit: Visit, now: Size) -> Size? {
  claim if result is some(index) { index < visit.script.lines.size }
  claim every i, line in visit.script.lines {
    (line.starts <= now) == (result is some(index) and i <= index)
  }

  visit.script.lines.find_last_where(line => line.starts <= now)
}

// The glance that the visitor is reacting to, from when they look up until they speak again.
pub fn reaction_at(visit: Visit, now: Size) -> Glance? {
  spec lines = visit.script.lines
  claim every i, line in lines {
    if line.glance <= now and (i + 1 == lines.size or now < lines[i + 1].starts) {
      result == visit.glances[i]
    }
  }

  // No verdict shows early: not before the story, and not until they've finished and looked up.
  claim if (every line in lines { now < line.starts }) { result is none }
  claim every line in lines {
    if line.starts <= now < line.glance { result is none }
  }

  // The verdict that appears as they look up is on the face that's showing then.
  claim every line in lines {
    if now == line.glance { result?.robot == visit.frames[now] }
  }

  index = try line_at(visit, now)
  if now < visit.script.lines[index].glance { none } else { visit.glances[index] }
}

// How many sentences have been judged by a tick. They're the first ones.
pub fn judged_by(visit: Visit, now: Size) -> Size {
  claim result <= visit.script.lines.size
  claim every i, line in visit.script.lines { (i < result) == (line.glance <= now) }

  visit.script.lines.find_where(line => now < line.glance) else visit.script.lines.size
}

// The last change of mood in the `within` ticks up to `now`, as the moods before and after it.
pub fn latest_turn(visit: Visit, now: Size, within: Size) -> (MoodId, MoodId)? {
  require now < visit.frames.size
  spec first = max(0, now - within)
  claim (result is none)
    == (every tick in first..now { visit.frames[tick].mood == visit.frames[now].mood })
  claim if result is some((from, to)) {
    from != to and to == visit.frames[now].mood and any tick in first..now {
      visit.frames[tick].mood == from and visit.frames[tick + 1].mood == to
    }
  }

  mood = visit.frames[now].mood
  before = try visit.frames[max(0, now - within)..now].last_where(frame => frame.mood != mood)
  (before.mood, mood)
}

// Whether `left` is the last mood that the robot was in, up to `now`, apart from its present one.
spec fn was_last_left(left: MoodId, visit: Visit, now: Size) -> Bool {
  left != visit.frames[now].mood and any last in 0..now {
    visit.frames[last].mood == left
      and every tick in last + 1..now { visit.frames[tick].mood == visit.frames[now].mood }
  }
}

// The mood that the robot last left, however long ago, or none if it has never changed its mood.
fn mood_left(visit: Visit, now: Size) -> MoodId? {
  require now < visit.frames.size
  claim (result is none)
    == (every tick in 0..now { visit.frames[tick].mood == visit.frames[now].mood })
  claim if result is some(left) { was_last_left(left, visit, now) }

  visit.frames[..now].last_where(frame => frame.mood != visit.frames[now].mood)?.mood
}

pub type Fault = late(ticks: Int, from: MoodId) | faint_pose | no_arrow(Cue) | wrong_mood

// Advice mustn't send the player to mend something that's sound.
spec fn is_to_blame(fault: Fault, design: Design, visit: Visit, line_index: Size) -> Bool {
  (line, glance) = (visit.script.lines[line_index], visit.glances[line_index])
  mood = design.moods.get(glance.robot.mood) else return false
  is_right_look = read_face(mood.pose).expression == glance.feeling.hopes_for
  would_touch = judge(glance.feeling, read_face(mood.pose)) == :touched
  match fault {
    :late(ticks, from) => would_touch
      and 0 < ticks <= glance.robot.face.ticks_to(mood.pose)
      and was_last_left(from, visit, line.glance)
    :faint_pose => is_right_look and not would_touch
    :no_arrow(cue) => not is_right_look
      and (any word in line.words {
        word.cue == cue and visit.frames[word.ends - 1].mood == glance.robot.mood
      })
      and not design.arrows.has(Exit { from: glance.robot.mood, cue })
    :wrong_mood => not is_right_look
  }
}

// Whether a cue can ever make a visitor begin to hope for a look.
spec fn can_call_for(cue: Cue, look: Expression) -> Bool {
  any before: Feeling {
    before.hopes_for != look and before.after(cue).hopes_for == look
  }
}

// Only small talk has no cue behind it, so no other feeling goes without advice about an arrow.
claim every feeling: Feeling {
  if feeling.cause() is some(cue) {
    can_call_for(cue, feeling.hopes_for)
  } else {
    feeling == :settled
  }
}

// What kept the visitor from being touched at a line's glance, or none if nothing did.
pub fn fault_at(design: Design, visit: Visit, line_index: Size) -> Fault? {
  require line_index < visit.glances.size
  require design.moods.has(visit.glances[line_index].robot.mood)
  claim (result is none) == (visit.glances[line_index].verdict == :touched)
  claim if result is some(fault) { is_to_blame(fault, design, visit, line_index) }

  // Nobody is advised to draw an arrow that would answer good news with sorrow, or the like.
  claim if result is some(:no_arrow(cue)) {
    can_call_for(cue, visit.glances[line_index].feeling.hopes_for)
  }

  // Whenever a missing arrow for the cue behind their feeling is to blame, it's named.
  claim if result is some(fault) and visit.glances[line_index].feeling.cause() is some(cue) {
    (fault == :no_arrow(cue)) == is_to_blame(:no_arrow(cue), design, visit, line_index)
  }

  (line, glance) = (visit.script.lines[line_index], visit.glances[line_index])
  if glance.verdict == :touched { return none }

  mood = glance.robot.mood
  intended = read_face(design.mood(mood).pose)
  if intended.expression == glance.feeling.hopes_for {
    if intended.is_faint() { return :faint_pose }
    from = mood_left(visit, line.glance) else panic("the brows begin in the first mood's pose")
    return :late(ticks_short(design, glance), from)
  }

  cue = glance.feeling.cause() else return :wrong_mood
  was_heard_here =
    line.words.any(word => word.cue == cue and visit.frames[word.ends - 1].mood == mood)
  if was_heard_here and not design.arrows.has(Exit { from: mood, cue }) {
    :no_arrow(cue)
  } else {
    :wrong_mood
  }
}

// Until the robot changes its mood, its face is that mood's pose. So late brows always have a mood
// that they're coming from.
pub proof fn brows_lag_only_after_a_turn(design: Design, script: Script, now: Size) {
  spec frames = Visit(design, script).frames

  require now < frames.size
  require every tick in 0..now { frames[tick].mood == frames[now].mood }

  claim frames[now].face == design.mood(frames[now].mood).pose

  if now > 0 { brows_lag_only_after_a_turn(design, script, now - 1) }
}

// How much longer the brows would have needed to satisfy the visitor.
fn ticks_short(design: Design, glance: Glance) -> Int {
  require design.moods.has(glance.robot.mood)
  spec to_go = glance.robot.face.ticks_to(design.mood(glance.robot.mood).pose)
  claim 0 <= result <= to_go
  claim (result == 0)
    == (to_go == 0 or judge(glance.feeling, read_face(glance.robot.face)) == :touched)

  pose = design.mood(glance.robot.mood).pose
  var face = glance.robot.face, ticks = 0
  while face != pose and judge(glance.feeling, read_face(face)) != :touched {
    invariant ticks + face.ticks_to(pose) == to_go

    face = face.step_toward(pose)
    ticks += 1
  }

  ticks
}
