// How the design does over the whole week. It's given only the stories that have been heard out.
import ../rules/marks { Story, marks_in }
import ../rules/slow_turns { slow_turns_in }
import ../stories/week { workdays }
import ./diary
import ./workshop

live stories = heard_stories()

pub live marks = marks_in(workshop.design, @stories)
pub live slow_turns = slow_turns_in(@marks)

fn heard_stories() -> List<Story> {
  var heard = List<Story>()
  for day in workdays {
    for turn, visitor in diary.crowd(day) {
      if diary.has_heard(day, turn) { heard.push(Story { day, turn, script: visitor.script }) }
    }
  }

  heard
}
