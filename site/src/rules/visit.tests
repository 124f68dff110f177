import ./design { Exit, Mood, Spot }
import ./cue
import ./expression { Expression }

fn stock(expression: Expression) -> Mood {
  Mood { name: "Mood", pose: expression.stock_pose(), spot: Spot { x: 0, y: 0 } }
}

// It starts out delighted, and turns sorry at a loss.
fn optimist() -> Design {
  var design = Design(stock(:delighted))
  _ = design.add(stock(:sorry))
  design.connect(Exit { from: 0, cue: :loss }, 1)
  design
}

fn verdicts(sentences: [Text]) -> List<Verdict> { Visit(optimist(), Script(sentences)).verdicts() }

test "the right mood isn't enough while the old face is still showing" {
  visit = Visit(optimist(), Script(["We won.", "Then he died."]))
  glance = visit.glances[1]
  expect glance.robot.mood == 1

  // The brows have had 16 ticks, so the middle one has come down by 16.
  expect glance.robot.face.middle.left == 84
  expect glance.verdict == :hurt
}

test "the same news goes down well if the sentence leaves the brows enough time" {
  expect verdicts([
    "We won.",
    "He died on Sunday, peacefully, halfway through a strawberry, with the sun on his shell and all of his friends around him.",
  ]) == [:touched, :touched]
}

test "the same sentence is judged by what came before it" {
  expect verdicts(["We won."]) == [:touched]
  expect verdicts(["He cheated.", "We won."]) == [:hurt, :hurt]
}

test "how a story ends doesn't change how its beginning was judged" (
  start: List<cue.Cue>,
  end: List<cue.Cue>,
) {
  sentences = (start + end).map(cue => Text(cue.words.cut(' ').0))
  expect verdicts(sentences)[..start.size] == verdicts(sentences[..start.size])[..]
}

test "a story with no sentences has no glances" { expect verdicts([]).is_empty() }

test "a loss isn't forgotten because another cue follows it in the same sentence" {
  beaming = Design(stock(:delighted))
  ending = each<Text>(
    "Then Granny died ...",
    "She died, but it was peaceful.",
    "Granny died. The funeral was wonderful.",
  )

  expect Visit(beaming, Script(["We won.", ending])).verdicts() == [:touched, :hurt]
}
