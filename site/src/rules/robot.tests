import ../helpers/robots { face_of, robot_posed }
import ./design

// Good news leads from mood 0 to 1, and from 1 to 2. A loss leads from 1 back to 0.
fn ladder() -> Design {
  var design = robot_posed([10, 13, -100].map(middle => face_of([0, 0, middle, middle, 0, 0])))
  design.connect(Exit { from: 0, cue: :good_news }, 1)
  design.connect(Exit { from: 1, cue: :good_news }, 2)
  design.connect(Exit { from: 1, cue: :loss }, 0)
  design
}

fn trace_of(sounds: [Cue?]) -> List<(Int, Int)> {
  listen(ladder(), sounds).map(frame => (frame.mood, frame.face.middle.left))
}

test "a cue follows one arrow and stops, though the next mood has an arrow for it too" {
  expect trace_of([none, :good_news, none, none, none])
    == [(0, 10), (1, 11), (1, 12), (1, 13), (1, 13)]
}

test "a cue with no arrow changes nothing" {
  expect trace_of([none, :loss, :joke]) == [(0, 10), (0, 10), (0, 10)]
}

test "brows that are interrupted turn back from where they've got to" {
  expect trace_of([none, :good_news, none, :loss, none])
    == [(0, 10), (1, 11), (1, 12), (0, 11), (0, 10)]
}
