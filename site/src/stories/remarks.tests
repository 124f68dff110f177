import ../helpers/robots { all_at }
import ../rules/face { Height }
import ../rules/feeling { Feeling, judge }
import ../rules/robot { Frame }

fn on_seeing_brows_at(feeling: Feeling, height: Height) -> Text {
  robot = Frame { mood: 0, face: all_at(height) }
  remark(Glance { feeling, robot, verdict: judge(feeling, read_face(robot.face)) }, 0)
}

test on_seeing_brows_at {
  :glad, 60      => "I knew you'd be pleased!"
  :glad, 59      => "You could look a bit more pleased."
  :glad, 0       => "Is this thing on?"
  :grieving, 20  => "Why do you look so pleased?"
  :aggrieved, 60 => "Whose side are you on?"
}
