// These check that the week is a fair puzzle: each day can be won, and asks for something new.
import ../rules/cue { Cue }
import ../rules/design { Design, Exit, Mood, MoodId, Spot }
import ../rules/expression { Expression }
import ../rules/face { Brow, Face }
import ../rules/feeling { Feeling, Verdict }
import ../rules/rating { stars }
import ../rules/starter { starter_design }
import ../rules/visit { Visit }
import ./visitors { first_seed, visitors_on }

const listening = 0
const delighted = 1
const sorry = 2
const concerned = 3
const amused = 4
const mending = 5
const outraged = 6

// The arrows that each day calls for, on top of those from the days before.
fn lessons(day: Day) -> List<(MoodId, Cue, MoodId)> {
  match day {
    :monday => [(listening, :good_news, delighted), (delighted, :loss, sorry)]
    :tuesday => [
      (delighted, :warning, concerned),
      (concerned, :loss, sorry),
      (concerned, :good_news, delighted),
    ]
    :wednesday => [
      (delighted, :joke, amused),
      (amused, :warning, concerned),
      (amused, :good_news, delighted),
      (amused, :loss, sorry),
    ]
    :thursday => [
      (sorry, :pause, mending),
      (mending, :joke, amused),
      (mending, :good_news, delighted),
    ]
    :friday => [
      (listening, :complaint, outraged),
      (mending, :complaint, outraged),
      (outraged, :loss, delighted),
    ]
    :saturday => [(delighted, :complaint, outraged)]
    :sunday => []
  }
}

fn pose(heights: [face.Height]) -> Face {
  Face {
    left: Brow { left: heights[0], right: heights[1] },
    middle: Brow { left: heights[2], right: heights[3] },
    right: Brow { left: heights[4], right: heights[5] },
  }
}

// Poses that are only just convincing, and lean toward whatever is likely to come next.
fn subtle_poses() -> List<Face> {
  [
    pose([30, 70, 10, 25, 15, 55]),
    pose([60, 65, 100, 65, 60, 65]),
    pose([-60, 100, 70, 75, 100, -60]),
    pose([0, 45, 95, 95, 15, 5]),
    pose([35, 100, 100, 30, 15, 5]),
    pose([45, 60, 40, 40, -40, 25]),
    pose([100, -25, 40, 45, -20, 100]),
  ]
}

fn stock_poses() -> List<Face> {
  [Expression.attentive, :delighted, :sorry, :concerned, :amused, :sorry, :outraged].map(
    expression => expression.stock_pose()
  )
}

fn trained(poses: [Face], days: [Day]) -> Design {
  moods = poses.map(pose => Mood { name: "Mood", pose, spot: Spot { x: 0, y: 0 } })
  var design = Design(moods[0])
  for mood in moods[1..] { _ = design.add(mood) }
  for (from, cue, to) in days.flat_map(lessons) { design.connect(Exit { from, cue }, to) }
  design
}

fn verdicts(design: Design, day: Day, seed: u32) -> List<Verdict> {
  visitors_on(day, seed).flat_map(visitor => Visit(design, visitor.script).verdicts())
}

test "one design can earn three stars on every day" {
  day = each(workdays)
  expect stars(verdicts(trained(subtle_poses(), Day.all), day, first_seed)) == 3
}

test "that design hurts nobody, whoever comes" (seed: u32) {
  day = each(workdays)
  expect stars(verdicts(trained(subtle_poses(), Day.all), day, seed)) >= 2
}

test "no day can be won with only the arrows from the days before" (seed: u32) {
  day = each(workdays)
  expect stars(verdicts(trained(subtle_poses(), Day.all[..Int(day)]), day, seed)) < 3
}

test "the right arrows with stock poses make a good start, but don't win the week" (seed: u32) {
  design = trained(stock_poses(), Day.all)
  expect stars(verdicts(design, :monday, seed)) == 2
  expect stars(verdicts(design, :saturday, seed)) < 3
}

test "the starter beams through every one of Monday's losses" (seed: u32) {
  expect verdicts(starter_design(), :monday, seed).count(verdict => verdict == :hurt) == 5
}

// The robot can't tell a grave loss from another, so no star may depend on that.
test "from Monday to Saturday, the cues alone tell how a visitor feels" (seed: u32) {
  for visitor in visitors_on(each(workdays), seed) {
    var feeling = Feeling.settled
    for i, glance in Visit(starter_design(), visitor.script).glances {
      for word in visitor.script.lines[i].words { feeling = feeling.after(word.cue) }
      expect glance.feeling == feeling
    }
  }
}
