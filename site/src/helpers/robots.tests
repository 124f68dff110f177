// Builds the faces, moods and robots that tests use. Nothing here opens the page.
import ../rules/cue { Cue }
import ../rules/design { Design, Exit, Mood, MoodId, Name, Spot }
import ../rules/expression { Expression }
import ../rules/face { Brow, Face, Height }
import ../rules/placement { free_spot }
import ../rules/starter { starter_design }
import ../stories/week { Day }

// A face's six heights are given from the left.
pub fn face_of(heights: [Height]) -> Face {
  Face {
    left: Brow { left: heights[0], right: heights[1] },
    middle: Brow { left: heights[2], right: heights[3] },
    right: Brow { left: heights[4], right: heights[5] },
  }
}

pub fn heights_of(shown: Face) -> List<Int> {
  [shown.left, shown.middle, shown.right].flat_map(brow => [Int(brow.left), brow.right])
}

pub fn all_at(height: Height) -> Face { face_of(List.filled(6, height)) }

pub fn mood_with(pose: Face, name: Name = "Mood", x: Int = 0, y: Int = 0) -> Mood {
  Mood { name, pose, spot: Spot { x, y } }
}

// It has no arrows, and starts in the first of these moods.
pub fn robot_of(moods: [Mood]) -> Design {
  var robot = Design(moods[0])
  for mood in moods[1..] { _ = robot.add(mood) }
  robot
}

pub fn robot_posed(poses: [Face]) -> Design { robot_of(poses.map(pose => mood_with(pose))) }

pub fn moods_at(spots: [(Int, Int)]) -> Design {
  robot_of(spots.map(((x, y)) => mood_with(Face {}, x: x, y: y)))
}

// It has a mood for each cue, which that cue always leads to. It's soon in the right mood, and
// seldom has the right face.
pub fn mimic_robot() -> Design {
  looks = [Expression.delighted, :sorry, :concerned, :amused, :attentive, :outraged]
  var mimic = robot_of(List.filled_by(looks.size, i => {
    mood_with(looks[i].stock_pose(), name: looks[i].title(), x: 100 + 120 * i, y: 200)
  }))

  for from in 0..looks.size {
    for cue in Cue.all { mimic.connect(Exit { from, cue }, Int(cue)) }
  }

  mimic.start_in(4)
  mimic
}

// The seven moods of a robot that wins the week.
const listening = 0
const delighted = 1
const sorry = 2
const concerned = 3
const amused = 4
const mending = 5
const outraged = 6

// The arrows that each day calls for, on top of those from the days before.
fn lessons(day: Day) -> List<(MoodId, Cue, MoodId)> {
  match day {
    :monday => [(listening, :good_news, delighted), (delighted, :loss, sorry)]
    :tuesday => [
      (delighted, :warning, concerned),
      (concerned, :loss, sorry),
      (concerned, :good_news, delighted),
    ]
    :wednesday => [
      (delighted, :joke, amused),
      (amused, :warning, concerned),
      (amused, :good_news, delighted),
      (amused, :loss, sorry),
    ]
    :thursday => [
      (sorry, :pause, mending),
      (mending, :joke, amused),
      (mending, :good_news, delighted),
    ]
    :friday => [
      (listening, :complaint, outraged),
      (mending, :complaint, outraged),
      (outraged, :loss, delighted),
    ]
    :saturday => [(delighted, :complaint, outraged)]
    :sunday => []
  }
}

// Gives a robot that has those seven moods the arrows for some days.
pub fn trained(take robot: Design, days: [Day]) -> Design {
  for (from, cue, to) in days.flat_map(lessons) { robot.connect(Exit { from, cue }, to) }
  robot
}

// The seven moods and sixteen arrows that win the week, but in stock poses, and where Add a mood
// would put them.
pub fn stock_robot() -> Design {
  var stock = starter_design()
  added: List<(Name, Expression)> = [
    ("Sorry", :sorry), ("Concerned", :concerned), ("Amused", :amused), ("Mending", :sorry),
    ("Outraged", :outraged),
  ]

  for (name, look) in added {
    _ = stock.add(Mood { name, pose: look.stock_pose(), spot: free_spot(stock) })
  }

  trained(stock, Day.all)
}
