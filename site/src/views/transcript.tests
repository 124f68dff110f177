import test_tabs { css, open_tab, wait }

with test_tabs

test "a sentence joins the replay when the visitor looks up, and not before" {
  tab = open_tab("/")
  tab.type("Time in the story", "93")
  expect tab.count(css(".moment")) == 0
  tab.type("Time in the story", "94")
  expect tab.texts(css(".sentence"))
    == ["Wonderful news: Granny Ida took up skydiving at eighty-nine."]

  tab.type("Time in the story", "0")
  expect tab.count(css(".moment")) == 1
}

test "the replay gives each sentence's feeling, look, verdict and fault" {
  tab = open_tab("/")
  tab.click("Skip to the end")
  expect tab.texts(css(".verdict")) == ["Touched", "Touched", "Hurt", "Hurt"]
  expect tab.texts(css(".reading")) == [
    "Noor was glad, and the robot looked delighted.",
    "Noor was glad, and the robot looked delighted.",
    "Noor was grieving, and the robot looked delighted.",
    "Noor was grieving, and the robot looked delighted.",
  ]
  expect tab.texts(css(".advice"))
    == List.filled(2, Text("It should look sorry, but “Delighted” has no arrow for a loss."))
}

test "each word is underlined with the look that was showing as it was said" {
  tab = open_tab("/")
  tab.click("Skip to the end")

  // The brows set off at tick 12, so they pass 20 at tick 31, and 60 at tick 71.
  first = ".moment:first-child .spoken"
  expect tab.texts(css("{first}[data-tone=attentive]")) == ["Wonderful", "news:", "Granny"]
  expect tab.texts(css("{first}.faint")) == ["Ida", "took", "up", "skydiving", "at"]
  expect tab.texts(css("{first}[data-tone=delighted]:not(.faint)")) == ["eighty-nine."]
}

test "a row's picture is of the face at the glance, and clicking it puts that on the stage" {
  tab = open_tab("/")
  tab.click("Skip to the end")
  tab.click("Again")
  tab.click("Go to sentence 1")
  wait(2s)
  expect tab.value("Time in the story") == "94"

  // By tick 94 the middle brow has risen 83 steps of 0.44, from a resting place of -46.
  risen = "M -34 -82.52 Q 0 -95.52 34 -82.52"
  expect tab.attribute(css(".moment:first-child [data-place=middle]"), "d") == risen
  expect tab.attribute(css(".scene [data-place=middle]"), "d") == risen
}
