import test_tabs { css, open_tab, wait }
import ../helpers/robots { heights_of, mimic_robot }
import ../helpers/saves { install, install_stock_week }
import ../helpers/screen {
  chest, heights_shown, is_row_showing, open_day, selected_mood, story_field, teach_sorrow,
  tick_shown, time_slider,
}
import ../rules/visit { Visit }
import ../stories/visitors { first_seed, visitors_on }

with test_tabs

test "a sentence joins the replay when the visitor looks up, and not before" {
  tab = open_tab("/")
  tab.type(time_slider, "93")
  expect tab.count(css(".moment")) == 0
  tab.type(time_slider, "94")
  expect tab.texts(css(".sentence"))
    == ["Wonderful news: Granny Ida took up skydiving at eighty-nine."]

  tab.type(time_slider, "0")
  expect tab.count(css(".moment")) == 1
}

test "the replay gives each sentence's feeling, look, verdict and fault" {
  tab = open_tab("/")
  tab.click("Skip to the end")
  expect tab.texts(css(".verdict")) == ["Touched", "Touched", "Hurt", "Hurt"]
  expect tab.texts(css(".reading")) == [
    "Noor was glad, and the robot looked delighted.",
    "Noor was glad, and the robot looked delighted.",
    "Noor was grieving, and the robot looked delighted.",
    "Noor was grieving, and the robot looked delighted.",
  ]
  expect tab.texts(css(".advice"))
    == List.filled(2, Text("It should look sorry, but “Delighted” has no arrow for a loss."))
}

test "each word is underlined with the look that was showing as it was said" {
  tab = open_tab("/")
  tab.click("Skip to the end")

  // The brows set off at tick 12, so they pass 20 at tick 31, and 60 at tick 71.
  first = ".moment:first-child .spoken"
  expect tab.texts(css("{first}[data-tone=attentive]")) == ["Wonderful", "news:", "Granny"]
  expect tab.texts(css("{first}.faint")) == ["Ida", "took", "up", "skydiving", "at"]
  expect tab.texts(css("{first}[data-tone=delighted]:not(.faint)")) == ["eighty-nine."]
}

test "the key names every underline's color, and the faded one of a faint look" {
  tab = open_tab("/")
  for look in Expression.all {
    expect tab.texts(css("#replay .key [data-tone={look.name}]:not(.faint)")) == [look.name]
  }

  expect tab.texts(css("#replay .key .faint")) == ["faded if faint"]
}

test "a row's picture is of the face at the glance, and clicking it puts that on the stage" {
  tab = open_tab("/")
  tab.click("Skip to the end")
  tab.click("Again")
  tab.click("Go to sentence 1")
  wait(2s)
  expect tick_shown(tab) == 94

  // By tick 94 the middle brow has risen 83 steps of 0.44, from a resting place of -46.
  risen = "M -34 -82.52 Q 0 -95.52 34 -82.52"
  expect tab.attribute(css(".moment:first-child [data-place=middle]"), "d") == risen
  expect tab.attribute(css(".scene [data-place=middle]"), "d") == risen
}

test "a row gives the look that lingered, and not the one that the mood was heading for" {
  tab = open_tab("/")
  install(tab, mimic_robot())
  open_day(tab, :sunday)
  tab.type(
    story_field,
    "We won the cup, for the first time in a hundred years or more.\nIt melted.",
  )

  // Since "melted", the brows have had 16 steps from delight, and the outer ends need 140.
  expect heights_shown(tab, picture: ".moment:last-child") == [64, 84, 84, 84, 84, 64]
  expect tab.texts(css(".moment:last-child :is(.verdict, .reading, .advice)")) == [
    "Hurt",
    "Your stand-in was grieving, and the robot looked delighted.",
    "“Sorry” was the right mood, but the brows were 5.0 seconds late, coming from “Delighted”.",
  ]
}

test "every row of a long story agrees with the proved visit, and with the stage at its glance" {
  set_time_limit(120s)
  tab = open_tab("/")
  install(tab, mimic_robot())
  told = Visit(mimic_robot(), visitors_on(:saturday, first_seed)[0].script)
  open_day(tab, :saturday)
  tab.click("Skip to the end")
  expect tab.texts(css(".verdict")) == told.verdicts().map(verdict => Text(verdict.label))
  for i, line in told.script.lines {
    (row, robot) = (".moment:nth-child({i + 1})", told.frames[line.glance])
    expect heights_shown(tab, picture: row) == heights_of(robot.face)
    expect tab.texts(css("{row} .reading b")) == [read_face(robot.face).label()]
    for j, word in line.words {
      expect tab.attribute(css("{row} .spoken:nth-child({j + 1})"), "data-tone")
        == read_face(told.frames[word.ends].face).expression.name
    }

    tab.click("Go to sentence {i + 1}")
    expect heights_shown(tab) == heights_of(robot.face)
    expect tab.count(css(".moment.current")) == 1 and tab.count(css("{row}.current")) == 1
    expect selected_mood(tab) == chest(tab) and chest(tab) != ""
  }
}

test "the replay names a missing arrow for a “but”, a joke and a complaint" {
  tab = open_tab("/")
  open_day(tab, :sunday)
  tab.type(story_field, "We won.\nBut it rained.\nHa!\nHow rude.")
  expect tab.texts(css(".moment:not(:first-child) .advice")) == [
    "It should look concerned, but “Delighted” has no arrow for a “but”.",
    "It should look amused, but “Delighted” has no arrow for a joke.",
    "It should look outraged, but “Delighted” has no arrow for a complaint.",
  ]
}

test "a new arrow changes the replay, which then shows how late the brows are" {
  tab = open_tab("/")
  tab.click("Skip to the end")
  teach_sorrow(tab)

  // From "died" to the glance is 111 steps, and the outer ends need 140 to slope by 60.
  expect tab.texts(css(".moment .verdict")) == ["Touched", "Touched", "Nearly", "Touched"]
  expect tab.texts(css(".advice"))
    == ["“Sorry” was the right mood, but the brows were 1.2 seconds late, coming from “Delighted”."]
}

test "a row that was chosen stays in sight when an edit adds the pinned robot's face to it" {
  tab = open_tab("/")
  install_stock_week(tab, is_pinned: true)
  tab.click(css("#mark-saturday-2-{each(7, 9)}"))
  tab.click("Pose as delighted")
  expect tab.is_visible(css(".moment.current .pinned")) and is_row_showing(tab, ".moment.current")
}

test "the newest row stays in sight as a story is first heard" {
  tab = open_tab("/")
  tab.click("Play")
  wait(21500ms)
  expect tab.count(css(".moment")) == 4 and is_row_showing(tab, ".moment:last-child")
}
