fn feelings_through(cues: [Cue]) -> Text {
  var feeling = Feeling.settled, names = List<Text>()
  for cue in cues {
    feeling = feeling.after(cue)
    names.push(feeling.name)
  }

  names.join(" ")
}

test "good news and jokes don't lift grief until there has been a pause" {
  expect feelings_through([
    :good_news, :warning, :loss, :good_news, :joke, :complaint, :pause, :joke,
  ]) == "glad uneasy grieving bittersweet brave grieving mending playful"
}

test "after a complaint, good news galls and a loss is a relief" {
  expect feelings_through([:complaint, :good_news, :warning, :loss, :loss])
    == "aggrieved galled aggrieved relieved grieving"
}

fn feelings_next(feeling: Feeling) -> Text { Cue.all.map(cue => feeling.after(cue).name).join(" ") }

// The columns are good news, a loss, a “but”, a joke, a pause and a complaint.
test feelings_next {
  :settled     => "glad grieving uneasy playful settled aggrieved"
  :glad        => "glad grieving uneasy playful glad aggrieved"
  :playful     => "glad grieving uneasy playful playful aggrieved"
  :uneasy      => "glad grieving uneasy playful uneasy aggrieved"
  :mending     => "glad grieving uneasy playful mending aggrieved"
  :relieved    => "glad grieving uneasy playful relieved aggrieved"
  :grieving    => "bittersweet grieving grieving brave mending grieving"
  :bittersweet => "bittersweet grieving grieving brave mending grieving"
  :brave       => "bittersweet grieving grieving brave mending grieving"
  :aggrieved   => "galled relieved aggrieved playful aggrieved aggrieved"
  :galled      => "galled relieved aggrieved playful aggrieved aggrieved"
}

test "a tick with no cue leaves the feeling as it was" {
  feeling = each(Feeling.all)
  expect feeling.after(none) == feeling
}

// The first letter of the verdict on each expression, in the order that they're declared.
fn verdicts(feeling: Feeling, strength: expression.Strength) -> Text {
  Expression.all
    .map(expression => judge(feeling, Reading { expression, strength }).name[..1])
    .join("")
}

test "each face gets its verdict: attentive, delighted, sorry, concerned, amused, outraged" {
  expect verdicts(:settled, 60) == "tppppp"
  expect verdicts(:glad, 60) == "ptppch"
  expect verdicts(:grieving, 60) == "phtchp"
  expect verdicts(:grieving, 59) == "phcchp"
  expect verdicts(:uneasy, 60) == "ppptpp"
  expect verdicts(:playful, 60) == "pcppth"
  expect verdicts(:aggrieved, 60) == "phppht"
}

test "a faint face gets the same verdict, unless it's the right one" {
  expect verdicts(:settled, 20) == "tppppp"
  expect verdicts(:glad, 20) == "pcppch"
  expect verdicts(:grieving, 20) == "phcchp"
  expect verdicts(:uneasy, 20) == "pppcpp"
  expect verdicts(:playful, 20) == "pcppch"
  expect verdicts(:aggrieved, 20) == "phpphc"
}

test "feelings that hope for the same face judge alike" (strength: expression.Strength) {
  for feeling in [Feeling.bittersweet, :brave, :mending] {
    expect verdicts(feeling, strength) == verdicts(:grieving, strength)
  }

  expect verdicts(:galled, strength) == verdicts(:aggrieved, strength)
  expect verdicts(:relieved, strength) == verdicts(:glad, strength)
}
