// The week at a glance: a mark for each sentence of the stories that have been heard.
import ../stories/week { Day }
import ./design { Design, MoodId }
import ./feeling { Verdict }
import ./replay { fault_at }
import ./script { Script }
import ./visit { Visit }

// A story that has been heard. `pinned` has the pinned robot's verdicts, if there is one, so that
// they needn't be worked out again at each step of a drag.
pub type Story { day: Day, visitor_index: Int, script: Script, pinned: List<Verdict>? }
  claim if @pinned is some(verdicts) { verdicts.size == @script.lines.size }

pub fn Story.new(day: Day, visitor_index: Int, script: Script, pin: Design?) -> Story {
  Story { day, visitor_index, script, pinned: pin.map(robot => Visit(robot, script).verdicts()) }
}

// Which glance of the week is meant.
pub data Position { day: Day, visitor_index: Int, line: Size }

// If the replay blames late brows, `late_from` is the mood that they were coming from.
pub data Mark {
  at: Position,
  verdict: Verdict,
  mood: MoodId,
  late_from: MoodId?,
  pinned: Verdict? = none,
}

pub type Flag = better | worse

pub fn Mark.flag(self) -> Flag? {
  claim (result == :better) == (@pinned is some(pinned) and @verdict.points > pinned.points)
  claim (result == :worse) == (@pinned is some(pinned) and @verdict.points < pinned.points)

  // No change of verdict goes unflagged.
  claim (result is none) == (@pinned is none or @pinned == @verdict)

  pinned = try @pinned
  if pinned == @verdict { return none }
  if @verdict.points > pinned.points { :better } else { :worse }
}

// A mark says what the replay's row for its sentence does.
spec fn is_true_to_replay(mark: Mark, design: Design, story: Story) -> Bool {
  visit = Visit(design, story.script)
  glance = visit.glances.get(mark.at.line) else return false
  (mark.at.day, mark.at.visitor_index) == (story.day, story.visitor_index)
    and mark.verdict == glance.verdict
    and mark.mood == glance.robot.mood
    and match fault_at(design, visit, mark.at.line) {
      some(:late(_, from)) => mark.late_from == from
      else => mark.late_from is none
    }
}

fn marks_for(design: Design, story: Story) -> List<Mark> {
  claim result.size == story.script.lines.size
  claim every line, mark in result {
    mark.at.line == line and is_true_to_replay(mark, design, story)
  }

  visit = Visit(design, story.script)
  List.filled_by(visit.glances.size, line => Mark {
    at: Position { day: story.day, visitor_index: story.visitor_index, line },
    verdict: visit.glances[line].verdict,
    mood: visit.glances[line].robot.mood,
    late_from: if fault_at(design, visit, line) is some(:late(_, from)) { from } else { none },
    pinned: story.pinned.map(verdicts => verdicts[line]),
  })
}

// The marks of all these stories, in the order that they're told.
pub fn marks_in(design: Design, stories: [Story]) -> List<Mark> {
  claim result.size == stories.sum(story => story.script.lines.size)
  claim every story in stories {
    every mark in marks_for(design, story) { result.has(mark) }
  }

  // No mark gives away a story that isn't one of these.
  claim every mark in result {
    any story in stories { is_true_to_replay(mark, design, story) }
  }

  stories.flat_map(story => marks_for(design, story))
}

// Both robots are judged on the same sentence of the same story.
pub proof fn a_mark_has_both_verdicts(
  design: Design,
  pin: Design?,
  day: Day,
  visitor_index: Int,
  script: Script,
) {
  claim every line, mark in marks_for(design, Story(day, visitor_index, script, pin)) {
    mark.at == Position { day, visitor_index, line }
      and mark.verdict == Visit(design, script).glances[line].verdict
      and mark.pinned == pin.map(robot => Visit(robot, script).glances[line].verdict)
  }
}

spec fn gain(mark: Mark) -> Int { mark.verdict.points - (mark.pinned else mark.verdict).points }

pub data Changes { better: Size, worse: Size }

pub fn changes_in(marks: [Mark]) -> Changes {
  claim result.better == marks.count(mark => gain(mark) > 0)
  claim result.worse == marks.count(mark => gain(mark) < 0)

  // No gain can hide a loss.
  claim every mark in marks {
    if mark.pinned is some(pinned) and mark.verdict.points < pinned.points { result.worse > 0 }
  }

  Changes {
    better: marks.count(mark => mark.flag() == :better),
    worse: marks.count(mark => mark.flag() == :worse),
  }
}
