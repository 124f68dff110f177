// A story laid out in time: when each word is said, and when the teller looks up at the robot.
import ./cue { Cue, is_grave, recognize }

// The teller looks up this many ticks after a sentence, and takes this many more to react.
pub const glance_delay = 15
pub const reaction_time = 40
const pause_length = 30

// A word as it's written, with its punctuation. In "died—it", no space comes after "died—".
pub data Written { text: Text, has_space_after: Bool = true }

// A word as it's told. `ends` is the tick at which it has been said, and the robot hears its cue.
pub data Word { text: Text, has_space_after: Bool, cue: Cue?, ends: Size }
pub data Line { words: List<Word>, starts: Size, glance: Size }

pub fn Word.is_grave_loss(self) -> Bool { @cue == :loss and is_grave(@text) }

// `sounds` has an entry for every tick of the story, with the cue that the robot hears then.
pub type Script { pub readonly lines: List<Line> = [], pub readonly sounds: List<Cue?> = [none] }
  claim @sounds.size > 0
  claim every line in @lines { 0 < line.starts <= line.glance < @sounds.size }
  // The robot hears each word's own cue, if it has one, as the word ends.
  claim every line in @lines {
    every word in line.words { word.cue == recognize(word.text) and is_heard(word, @sounds) }
  }
  // It hears those cues once each, in the order that they're said, and nothing else.
  claim cues_in(@sounds) == @lines.flat_map(line => cues_of(line.words))
  claim every line in @lines {
    every i in 1..line.words.size { line.words[i - 1].ends < line.words[i].ends }
  }
  // The teller looks up when a sentence is finished, and before beginning any later one.
  claim every line in @lines {
    every word in line.words { line.starts <= word.ends < line.glance }
  }
  claim every line in @lines {
    if line.words.last() is some(word) { line.glance == word.ends + glance_delay }
  }
  claim every later in 0..@lines.size {
    every earlier in 0..later { @lines[earlier].glance < @lines[later].starts }
  }

spec fn is_heard(word: Word, sounds: [Cue?]) -> Bool {
  word.ends < sounds.size and sounds[word.ends] == word.cue
}

spec fn cues_in(sounds: [Cue?]) -> [Cue] { sounds.filter_map(sound => sound) }

spec fn cues_of(words: [Word]) -> [Cue] { words.filter_map(word => word.cue) }

spec fn cues_written(sentence: [Written]) -> [Cue] {
  sentence.filter_map(word => recognize(word.text))
}

// Whether a line has all of a sentence's words and spaces, in order, and no others.
spec fn is_telling(line: Line, sentence: [Written]) -> Bool {
  line.words.map(word => (word.text, word.has_space_after))
    == sentence.map(word => (word.text, word.has_space_after))
}

// For sentences whose words all have spaces between them.
pub fn Script.new(sentences: [Text]) -> Script {
  claim result.lines.size == sentences.size
  claim every i, line in result.lines {
    line.words.map(word => word.text) == sentences[i].words().list()
  }

  claim cues_in(result.sounds)
    == sentences.flat_map(sentence => sentence.words().list().filter_map(recognize))

  Script.of_words(sentences.map(split_at_spaces))
}

fn split_at_spaces(sentence: Str) -> List<Written> {
  claim result.map(word => word.text) == sentence.words().list()
  claim cues_written(result) == sentence.words().list().filter_map(recognize)

  sentence.words().list().map(text => Written { text })
}

pub fn Script.of_words(sentences: [List<Written>]) -> Script {
  claim result.lines.size == sentences.size
  claim every i, line in result.lines { is_telling(line, sentences[i]) }

  // No cue that's written goes unheard, wherever it comes, and none is heard that wasn't written.
  claim cues_in(result.sounds) == sentences.flat_map(sentence => cues_written(sentence))

  var script = Script {}
  for sentence in sentences { script.say(sentence) }
  script
}

fn Script.say(edit self, sentence: [Written]) {
  claim @lines.size == old @lines.size + 1
  claim @lines[..@lines.size - 1] == old @lines
  claim is_telling(@lines[@lines.size - 1], sentence)
  claim cues_in(@sounds) == cues_in(old @sounds) + cues_written(sentence)

  starts = @sounds.size
  var words = List<Word>()
  for at, written in sentence {
    invariant every word in words { is_heard(word, @sounds) }
    invariant cues_in(@sounds) == cues_in(old @sounds) + cues_of(words)
    invariant cues_of(words) == cues_written(sentence[..at])

    text = written.text
    cue = recognize(text)
    @sounds.grow_by(if cue == :pause { pause_length } else { 2 + text.char_count() }, none)
    words.push(Word { text, has_space_after: written.has_space_after, cue, ends: @sounds.size })
    @sounds.push(cue)
  }

  @sounds.grow_by(glance_delay, none)
  @lines.push(Line { words, starts, glance: @sounds.size - 1 })
  @sounds.grow_by(reaction_time, none)
}
