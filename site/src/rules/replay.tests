import ../helpers/robots { all_at, mood_with, robot_posed }
import ./design
import ./face { Height }

// It starts at rest, and raises its brows at good news or a joke.
fn riser(height: Height) -> Design {
  var design = robot_posed([all_at(0), all_at(height)])
  design.connect(Exit { from: 0, cue: :good_news }, 1)
  design.connect(Exit { from: 0, cue: :joke }, 1)
  design
}

fn last_fault(design: Design, sentences: [Text]) -> Fault? {
  fault_at(design, Visit(design, Script(sentences)), sentences.size - 1)
}

test "the spans change at the ticks when the brows pass 20 and 60" {
  // "Won" is heard at tick 6, and the brows take their first step then.
  visit = Visit(riser(100), Script(["Won", "He died."]))
  expect looks_shown(visit) == [
    Span { from: 0, to: 25, expression: :attentive },
    Span { from: 25, to: 65, expression: :delighted, is_faint: true },
    Span { from: 65, to: 130, expression: :delighted },
  ]
  expect looks_hoped_for(visit) == [
    Span { from: 1, to: 62, expression: :delighted },
    Span { from: 62, to: 130, expression: :sorry },
  ]
}

test "each kind of fault is told from the others" {
  // The glance comes after 16 steps, of the 60 that it takes to be convincing.
  expect last_fault(riser(100), ["Won"]) == :late(44, 0)
  expect last_fault(riser(59), ["Won", "Yes."]) == :faint_pose
  expect last_fault(riser(60), ["Won", "Yes."]) is none
  expect last_fault(riser(60), ["Won", "He died."]) == :no_arrow(:loss)
  expect last_fault(riser(60), ["We won, and he died."]) == :no_arrow(:loss)
  expect last_fault(riser(60), ["Won", "He died.", "Yes."]) == :wrong_mood
  expect last_fault(riser(60), ["Ha!"]) == :wrong_mood
}

test "late brows come from the mood that was left last, however briefly or long ago it was held" {
  var design = riser(60)
  _ = design.add(mood_with(all_at(-100)))
  design.connect(Exit { from: 1, cue: :warning }, 2)
  design.connect(Exit { from: 2, cue: :good_news }, 1)
  expect last_fault(design, ["Won", "Yes.", "But in the end, we won."]) is some(:late(_, 2))

  design.start_in(2)
  expect last_fault(design, ["Won", "Yes."]) is some(:late(_, 2))
}

test "a robot that missed the loss isn't told to look sorry at good news, a joke or a pause" {
  after_the_loss = each<Text>("I inherited her helmet.", "It's funny, I keep looking up.", "…")
  expect last_fault(riser(60), ["Won", "She died.", after_the_loss]) == :wrong_mood
}

// A pause is never behind a feeling.
test "a robot with no arrows is told of the missing one for every word of every other cue" {
  cue = each(Cue.all.filter(it => it != :pause))
  for word in cue.words.words() {
    expect last_fault(robot_posed([all_at(0)]), [word]) == :no_arrow(cue)
  }
}

test "no arrow is named for a visitor who was touched by a look that lingered" {
  var design = robot_posed([all_at(100), all_at(0)])
  design.connect(Exit { from: 0, cue: :warning }, 1)
  expect last_fault(design, ["But we won."]) is none
  expect last_fault(design, ["But in the end, we won."]) == :no_arrow(:good_news)
}
