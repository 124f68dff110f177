import ../helpers/stories { words_of }
import ./face

fn cues(line: Line) -> List<Cue> { line.words.filter_map(word => word.cue) }

test "a word takes three ticks and one for each letter, and a glance follows the sentence" {
  script = Script(["I won", "He died."])
  expect script.lines.map(line => (line.starts, line.glance)) == [(1, 25), (66, 93)]
  expect script.lines[1].words.map(word => word.ends) == [70, 78]
  expect script.sounds.size == 134
}

test "the robot hears each cue once, as its word ends, and hears nothing else" {
  script = Script(["We won, but it sank.", "Oh well.", "…"])
  heard =
    List.filled_by(script.sounds.size, tick => tick).filter(tick => script.sounds[tick] is not none)
  expect heard == [12, 18, 31, 185]
  expect script.sounds.filter_map(cue => cue) == [:good_news, :warning, :loss, :pause]
}

test "a sentence has each of its cues, in order" {
  script = Script(["We won, but it sank.", "Oh well."])
  expect script.lines.map(cues) == [[:good_news, :warning, :loss], []]
}

test "a cue is heard however far into a sentence, or a story, it comes" {
  sentence = "{"la ".repeat(300)}died"
  script = Script(List.filled(40, sentence))
  expect script.sounds.filter_map(cue => cue) == List.filled(40, Cue.loss)
  expect script.lines.all(line => words_of(line).join(" ") == sentence and cues(line) == [:loss])

  // A sentence takes 300 × 5 + 7 ticks, and the glance and the reaction take 55 more.
  expect script.sounds[39 * 1562 + 1507] == :loss and script.sounds.size == 40 * 1562 + 1
}

test "the teller looks up 0.6 seconds after the last word" {
  line = Script(["We won."]).lines[0]
  expect (line.glance - line.words[1].ends) * 1s / face.ticks_per_second == 600ms
}
