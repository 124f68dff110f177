import ../helpers/robots { robot_posed }
import ./cue
import ./design { Exit }
import ./expression { Expression }

// It starts out delighted, and turns sorry at a loss.
fn optimist() -> Design {
  var design = robot_posed([Expression.delighted.stock_pose(), Expression.sorry.stock_pose()])
  design.connect(Exit { from: 0, cue: :loss }, 1)
  design
}

fn verdicts(sentences: [Text]) -> List<Verdict> { Visit(optimist(), Script(sentences)).verdicts() }

test "the right mood isn't enough while the old face is still showing" {
  visit = Visit(optimist(), Script(["We won.", "Then he died."]))
  glance = visit.glances[1]
  expect glance.robot.mood == 1

  // The brows have had 16 ticks, so the middle one has come down by 16.
  expect glance.robot.face.middle.left == 84
  expect glance.verdict == :hurt
}

test "the same news goes down well if the sentence leaves the brows enough time" {
  expect verdicts([
    "We won.",
    "He died on Sunday, peacefully, halfway through a strawberry, with the sun on his shell and all of his friends around him.",
  ]) == [:touched, :touched]
}

test "the same sentence is judged by what came before it" {
  expect verdicts(["We won."]) == [:touched]
  expect verdicts(["He cheated.", "We won."]) == [:hurt, :hurt]
}

test "how a story ends doesn't change how its beginning was judged" (
  start: List<cue.Cue>,
  end: List<cue.Cue>,
) {
  sentences = (start + end).map(cue => Text(cue.words.cut(' ').0))
  expect verdicts(sentences)[..start.size] == verdicts(sentences[..start.size])[..]
}

test "a story with no sentences has no glances" { expect verdicts([]).is_empty() }

test "a loss isn't forgotten because another cue follows it in the same sentence" {
  beaming = robot_posed([Expression.delighted.stock_pose()])
  ending = each<Text>(
    "Then Granny died ...",
    "She died, but it was peaceful.",
    "Granny died. The funeral was wonderful.",
  )

  expect Visit(beaming, Script(["We won.", ending])).verdicts() == [:touched, :hurt]
}

// Any word that the robot knows, and whether the sentence ends there.
data Said { cue: cue.Cue, which: u8, ends_sentence: Bool }

fn written(story: [Said]) -> Text {
  story
    .map(said => {
      words = said.cue.words.words().list()
      "{words[said.which % words.size]}{if said.ends_sentence { "\n" } else { " " }}"
    })
    .join("")
}

test "whatever came before a grave word, a cheerful face hurts from then until a pause" (
  before: List<Said>,
  after: List<Said>,
) {
  cheerful = robot_posed([each<Expression>(:delighted, :amused).stock_pose()])
  (opening, ending) = (written(before), written(after.filter(said => said.cue != :pause)))
  for word in ["died", "Dead.", "“funeral”", "BURIED!", "sad,"] {
    judged =
      Visit(cheerful, Script("{opening}{word} {ending}".lines().map(line => Text(line)))).verdicts()
    expect judged[before.count(said => said.ends_sentence)..].all(verdict => verdict == :hurt)
  }
}

test "just five of the words for a loss grieve someone who is cross, and the rest relieve them" {
  opening = each<Text>("He cheated.", "He cheated, and won.")
  for word in cue.Cue.loss.words.words() {
    expect Visit(optimist(), Script([opening, word])).glances[1].feeling
      == if word is "died" | "dead" | "funeral" | "buried" | "sad" { :grieving } else { :relieved }
  }
}
