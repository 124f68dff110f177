import ../rules/face { Brow, Face, Height }
import ../rules/feeling { Feeling, judge }
import ../rules/robot { Frame }

fn on_seeing_brows_at(feeling: Feeling, height: Height) -> Text {
  brow = Brow { left: height, right: height }
  robot = Frame { mood: 0, face: Face { left: brow, middle: brow, right: brow } }
  remark(Glance { feeling, robot, verdict: judge(feeling, read_face(robot.face)) }, 0)
}

test on_seeing_brows_at {
  :glad, 60      => "I knew you'd be pleased!"
  :glad, 59      => "You could look a bit more pleased."
  :glad, 0       => "Is this thing on?"
  :grieving, 20  => "Why do you look so pleased?"
  :aggrieved, 60 => "Whose side are you on?"
}
