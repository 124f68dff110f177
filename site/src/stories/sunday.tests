import ../helpers/stories { punctuation_marks, words_of }
import ../rules/cue { Cue }

test "a stand-in says every word of any story, in order" (story: Text) {
  said = stand_in(story).script.lines.flat_map(line => words_of(line))
  var written: List<Text> = [""]
  for char in story.chars {
    if "{char}".is_blank() { written.push("") } else { written[written.size - 1].push_char(char) }
  }

  // A word may be said in pieces, but only to set a cue apart.
  var next = 0
  for word in written.filter(word => not word.is_empty()) {
    var pieces = List<Text>()
    while pieces.join("").size < word.size {
      pieces.push(said[next])
      next += 1
    }

    expect pieces.join("") == word
    expect pieces.size == 1 or pieces.any(piece => recognize(piece) is not none)
  }

  expect next == said.size
}

test "any kind of space separates words, and a line of nothing else isn't a sentence" {
  lines = stand_in("I\u{a0}won\n\u{85}").script.lines
  expect lines.size == 1
    and words_of(lines[0]) == ["I", "won"]
    and lines[0].words[1].cue == :good_news
}

test "a stand-in tells all of the longest story that the notebook takes" {
  lines = stand_in("{"a\n".repeat(748)}died").script.lines
  expect lines.size == 749 and lines[748].words[0].cue == :loss
}

test "a cue is heard with a dash or dots against it, and not as the start of an accented name" {
  (story, cues) = each<(Text, List<Cue>)>(
    ("Granny died—it was sudden.", [:loss]),
    ("We won...but it sank.", [:good_news, :warning, :loss]),
    ("Ha\u{300} came to tea.", []),
  )

  expect stand_in(story).script.sounds.filter_map(sound => sound) == cues
}

// Each cue's first word, with some text on one side of it and then on the other.
fn heard_beside(between: Str, other: Str) -> List<Cue> {
  story = Cue.all.filter(cue => cue != :pause).map(cue => {
    word = cue.words.cut(' ').0
    "{word}{between}{other} {other}{between}{word}"
  })

  stand_in(story.join("\n")).script.sounds.filter_map(sound => sound)
}

test "any punctuation ends a word, apart from a single hyphen or apostrophe" {
  between = each(punctuation_marks) + each(punctuation_marks + [""])
  twice_each = [Cue.good_news, :loss, :warning, :joke, :complaint].flat_map(cue => [cue, cue])
  expect heard_beside(between, "so") == if between is "-" | "'" | "’" { [] } else { twice_each }
}

test "an accent, a digit or a soft hyphen is part of a word" {
  for accent in '\u{300}'..='\u{36f}' { expect heard_beside("", "{accent}").is_empty() }
  for digit in 0..=9 { expect heard_beside("", "{digit}").is_empty() }
  expect heard_beside("\u{ad}", "so").is_empty()
}

test "only a cue is set apart from its neighbors" {
  story = "At 3.5 m.p.h.—or so—we “won”—but,no."
  line = stand_in(story).script.lines[0]
  expect words_of(line) == ["At", "3.5", "m.p.h.—or", "so—we", "“won”—", "but,", "no."]
  expect line.words.filter(word => not word.has_space_after).map(word => word.text)
    == ["“won”—", "but,"]
}
