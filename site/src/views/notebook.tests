import test_tabs { BrowserTab, css, open_tab, wait }
import ../helpers/screen { open_day, story_field, teach_sorrow }
import ../helpers/stories { punctuation_marks }

with test_tabs

fn open_sunday() -> BrowserTab {
  tab = open_tab("/")
  open_day(tab, :sunday)
  tab
}

test "the player's own story is heard and judged like any other, and is kept" {
  tab = open_sunday()
  tab.type(
    story_field,
    "We WON the cup, for the first time in a hundred years!\n\n  \nIt melted.\n...",
  )
  expect tab.texts(css(".sentence"))
    == ["We WON the cup, for the first time in a hundred years!", "It melted.", "(a long pause)"]
  expect tab.texts(css(".sentence b")) == ["WON", "melted."]
  expect tab.texts(css(".verdict")) == ["Touched", "Hurt", "Hurt"]

  tab.reload()
  open_day(tab, :sunday)
  expect tab.count(css(".moment")) == 3 and not tab.is_visible(css(".report"))
}

test "wiping the story while it's being told stops it, and leaves nothing to play" {
  tab = open_sunday()
  tab.click("Play")
  wait(10s)
  tab.type(story_field, "")
  wait(1s)
  expect tab.texts(css(".caption")) == ["There's nothing to tell yet."] and tab.is_disabled("Play")
}

test "a story of one long word, or of things that aren't words, can be told to the end" {
  tab = open_sunday()
  tab.type(story_field, "")
  tab.paste(story_field, each("a".repeat(1500), Text("🙂 <b> [ | ]"), Text("日本語")))
  tab.click("Skip to the end")
  expect tab.texts(css(".verdict")) == ["Touched"]
}

test "a stand-in who has had an awful week still grieves for their dog" {
  tab = open_sunday()
  tab.type(story_field, "We won the cup at last.\nIt was an awful week, and my dog died.")
  expect tab.texts(css(".verdict")) == ["Nearly", "Hurt"]
  expect tab.texts(css(".reading"))[1]
    == "Your stand-in was grieving, and the robot looked delighted."
}

fn feelings_shown(tab: BrowserTab) -> List<Text> {
  tab.texts(css(".reading"))
    .map(it => it.cut_text(", and the robot").0.replace("Your stand-in was ", ""))
}

test "after a complaint, a death is a grief and a firing is a relief" {
  tab = open_sunday()
  tab.type(story_field, "He cheated.\nGranny died.\nI inherited her hat.")
  expect feelings_shown(tab) == ["aggrieved", "grieving", "still grieving, whatever the good news"]
  expect tab.texts(css(".verdict")) == ["Puzzled", "Puzzled", "Hurt"]

  tab.type(story_field, "He cheated.\nHe was fired.")
  expect feelings_shown(tab) == ["aggrieved", "glad to be rid of it"]
}

test "the list of words says which losses always grieve" {
  tab = open_sunday()
  tab.click(css(".notebook summary"))
  expect tab.has_text(
    css(".notebook details"),
    "These losses always leave a visitor grieving: died, dead, funeral, buried, sad.",
  )
}

test "a dash that has no space after it gets none, and the cue before it is heard as ever" {
  tab = open_sunday()
  teach_sorrow(tab)
  tab.click("Mood Listening")
  tab.type("On a loss", "Sorry")
  tab.type(story_field, "Granny died—it was sudden.")
  expect tab.texts(css(".sentence")) == ["Granny died—it was sudden."]
  expect tab.texts(css(".sentence b")) == ["died—"] and tab.texts(css(".verdict")) == ["Nearly"]
  expect tab.count(css(".sentence b .cue-icon[data-tone=loss]")) == 1

  tab.click("Play")
  wait(3680ms)
  expect tab.texts(css(".caption")) == ["Granny died—it was sudden."] and tab.is_visible("Pause")
  wait(40ms)
  expect tab.is_visible("Again")
}

test "whatever comes between two words, cues or not, the stage and the replay show it as written" {
  set_time_limit(120s)
  sentences = (punctuation_marks + ["...", "?!", "”—“", ", ", " — ", " ("])
    .map(mark => ["died", "so", "it", "won", "but"].join(mark) + " {mark}ha{mark} 3{mark}5")
    .map(sentence => sentence.words().list().join(" "))
  tab = open_sunday()
  tab.type(story_field, "")
  tab.paste(story_field, sentences.join("\n"))
  expect tab.texts(css(".sentence")) == sentences
  for i, sentence in sentences {
    tab.click("Go to sentence {i + 1}")
    expect tab.texts(css(".caption")) == [sentence]
  }
}

test "a cue word with 's on it isn't a cue" {
  tab = open_sunday()
  tab.type(story_field, "We won the cup at last.\nThe funeral's tomorrow.")
  expect tab.texts(css(".verdict")) == ["Nearly", "Touched"]
  tab.type(story_field, "We won the cup at last.\nThe funeral is tomorrow.")
  expect tab.texts(css(".verdict")) == ["Nearly", "Hurt"]
}

test "three dots are a pause, but not with spaces between them, and four aren't" {
  grieving = "still grieving, whatever the good news"
  tab = open_sunday()
  for (dots, feeling) in [("...", "glad"), (". . .", grieving), ("....", grieving)] {
    tab.type(story_field, "Granny died.\n{dots}\nWe won.")
    expect feelings_shown(tab)[2] == feeling
  }
}
