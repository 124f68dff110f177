test "a word takes three ticks and one for each letter, and a glance follows the sentence" {
  script = Script(["I won", "He died."])
  expect script.lines.map(line => (line.starts, line.glance)) == [(1, 25), (66, 93)]
  expect script.lines[1].words.map(word => word.ends) == [70, 78]
  expect script.sounds.size == 134
}

test "the robot hears each cue once, as its word ends, and hears nothing else" {
  script = Script(["We won, but it sank.", "Oh well.", "…"])
  heard =
    List.filled_by(script.sounds.size, tick => tick).filter(tick => script.sounds[tick] is not none)
  expect heard == [12, 18, 31, 185]
  expect script.sounds.filter_map(cue => cue) == [:good_news, :warning, :loss, :pause]
}

test "a sentence comes to its last cue" {
  script = Script(["We won, but it sank.", "Oh well."])
  expect script.lines.map(line => line.gist()) == [some(:loss), none]
}
