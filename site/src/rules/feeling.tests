fn feelings_through(cues: [Cue]) -> Text {
  var feeling = Feeling.settled, names = List<Text>()
  for cue in cues {
    feeling = feeling.after(cue)
    names.push(feeling.name)
  }

  names.join(" ")
}

test "good news and jokes don't lift grief until there has been a pause" {
  expect feelings_through([
    :good_news, :warning, :loss, :good_news, :joke, :complaint, :pause, :joke,
  ]) == "glad uneasy grieving bittersweet brave grieving mending playful"
}

test "after a complaint, good news galls and a loss is a relief" {
  expect feelings_through([:complaint, :good_news, :warning, :loss, :loss])
    == "aggrieved galled aggrieved relieved grieving"
}

test "a sentence with no cue leaves the feeling as it was" {
  feeling = each(Feeling.all)
  expect feeling.after(none) == feeling
}

// The first letter of the verdict on each expression, in the order that they're declared.
fn verdicts(feeling: Feeling, strength: expression.Strength) -> Text {
  Expression.all
    .map(expression => judge(feeling, Reading { expression, strength }).name[..1])
    .join("")
}

test "each face gets its verdict: attentive, delighted, sorry, concerned, amused, outraged" {
  expect verdicts(:settled, 60) == "tppppp"
  expect verdicts(:glad, 60) == "ptppch"
  expect verdicts(:grieving, 60) == "phtchp"
  expect verdicts(:grieving, 59) == "phcchp"
  expect verdicts(:uneasy, 60) == "ppptpp"
  expect verdicts(:playful, 60) == "pcppth"
  expect verdicts(:aggrieved, 60) == "phppht"
}
