// The week at a glance: a mark for each sentence of the stories that have been heard.
import ../stories/week { Day }
import ./design { Design, MoodId }
import ./feeling { Verdict }
import ./replay { fault_at }
import ./script { Script }
import ./visit { Visit }

pub data Story { day: Day, turn: Int, script: Script }

// Which glance of the week is meant.
pub data Position { day: Day, turn: Int, line: Size }

// If the replay blames late brows, `late_from` is the mood that they were coming from.
pub data Mark { at: Position, verdict: Verdict, mood: MoodId, late_from: MoodId? }

// A mark says what the replay's row for its sentence does.
spec fn is_true_to_replay(mark: Mark, design: Design, story: Story) -> Bool {
  visit = Visit(design, story.script)
  glance = visit.glances.get(mark.at.line) else return false
  (mark.at.day, mark.at.turn) == (story.day, story.turn)
    and mark.verdict == glance.verdict
    and mark.mood == glance.robot.mood
    and match fault_at(design, visit, mark.at.line) {
      some(:late(_, from)) => mark.late_from == from
      else => mark.late_from is none
    }
}

fn marks_for(design: Design, story: Story) -> List<Mark> {
  claim result.size == story.script.lines.size
  claim every line, mark in result {
    mark.at.line == line and is_true_to_replay(mark, design, story)
  }

  visit = Visit(design, story.script)
  List.filled_by(visit.glances.size, line => Mark {
    at: Position { day: story.day, turn: story.turn, line },
    verdict: visit.glances[line].verdict,
    mood: visit.glances[line].robot.mood,
    late_from: if fault_at(design, visit, line) is some(:late(_, from)) { from } else { none },
  })
}

// The marks of all these stories, in the order that they're told.
pub fn marks_in(design: Design, stories: [Story]) -> List<Mark> {
  claim result == stories.flat_map(story => marks_for(design, story))

  // No mark gives away a story that isn't one of these.
  claim every mark in result {
    any story in stories { is_true_to_replay(mark, design, story) }
  }

  stories.flat_map(story => marks_for(design, story))
}
