// How the design does over the whole week. It's given only the stories that have been heard out.
import ../rules/marks { Story, changes_in, marks_in }
import ../rules/slow_turns { slow_turns_in }
import ../stories/week { workdays }
import ./diary
import ./pin
import ./workshop

live stories = heard_stories()

pub live marks = marks_in(workshop.design, @stories)
pub live slow_turns = slow_turns_in(@marks)
pub live changes = changes_in(@marks)
pub live pinned_stars = pin.robot.map(robot => diary.stars_for(robot))

fn heard_stories() -> List<Story> {
  var heard = List<Story>()
  for day in workdays {
    for visitor_index, visitor in diary.crowd(day) {
      if diary.has_heard(day, visitor_index) {
        heard.push(Story(day, visitor_index, visitor.script, pin.robot))
      }
    }
  }

  heard
}
