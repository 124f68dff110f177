// These check that the week is a fair puzzle: each day can be won, and asks for something new.
import ../helpers/robots { face_of, robot_posed, stock_robot, trained }
import ../rules/design { Design }
import ../rules/feeling { Feeling, Verdict }
import ../rules/rating { stars }
import ../rules/starter { starter_design }
import ../rules/visit { Visit }
import ./visitors { first_seed, visitors_on }

// Its poses are only just convincing, and lean toward whatever is likely to come next.
fn subtle_robot() -> Design {
  robot_posed([
    face_of([30, 70, 10, 25, 15, 55]),
    face_of([60, 65, 100, 65, 60, 65]),
    face_of([-60, 100, 70, 75, 100, -60]),
    face_of([0, 45, 95, 95, 15, 5]),
    face_of([35, 100, 100, 30, 15, 5]),
    face_of([45, 60, 40, 40, -40, 25]),
    face_of([100, -25, 40, 45, -20, 100]),
  ])
}

fn verdicts(design: Design, day: Day, seed: u32) -> List<Verdict> {
  visitors_on(day, seed).flat_map(visitor => Visit(design, visitor.script).verdicts())
}

test "one design can earn three stars on every day" {
  day = each(workdays)
  expect stars(verdicts(trained(subtle_robot(), Day.all), day, first_seed)) == 3
}

test "that design hurts nobody, whoever comes" (seed: u32) {
  day = each(workdays)
  expect stars(verdicts(trained(subtle_robot(), Day.all), day, seed)) >= 2
}

test "no day can be won with only the arrows from the days before" (seed: u32) {
  day = each(workdays)
  expect stars(verdicts(trained(subtle_robot(), Day.all[..Int(day)]), day, seed)) < 3
}

test "the right arrows with stock poses make a good start, but don't win the week" (seed: u32) {
  design = stock_robot()
  expect stars(verdicts(design, :monday, seed)) == 2
  expect stars(verdicts(design, :saturday, seed)) < 3
}

test "the starter beams through every one of Monday's losses" (seed: u32) {
  expect verdicts(starter_design(), :monday, seed).count(verdict => verdict == :hurt) == 5
}

// The robot can't tell a grave loss from another, so no star may depend on that.
test "from Monday to Saturday, the cues alone tell how a visitor feels" (seed: u32) {
  for visitor in visitors_on(each(workdays), seed) {
    var feeling = Feeling.settled
    for i, glance in Visit(starter_design(), visitor.script).glances {
      for word in visitor.script.lines[i].words { feeling = feeling.after(word.cue) }
      expect glance.feeling == feeling
    }
  }
}
