// A story laid out in time: when each word is said, and when the teller looks up at the robot.
import ./cue { Cue, recognize }

// The teller looks up this many ticks after a sentence, and takes this many more to react.
pub const glance_delay = 15
pub const reaction_time = 40
const pause_length = 30

// `ends` is the tick at which the word has been said, which is when the robot hears it.
pub data Word { text: Text, cue: Cue?, ends: Size }
pub data Line { words: List<Word>, starts: Size, glance: Size }

pub fn Line.text(self) -> Text { @words.map(word => word.text).join(" ") }

// What the sentence comes to, which is the last cue in it.
pub fn Line.gist(self) -> Cue? { @words.filter_map(word => word.cue).last() }

// `sounds` has an entry for every tick of the story, with the cue that the robot hears then.
pub type Script { pub readonly lines: List<Line> = [], pub readonly sounds: List<Cue?> = [none] }
  claim @sounds.size > 0
  claim every line in @lines { line.starts > 0 and line.glance < @sounds.size }
  claim every line in @lines {
    every word in line.words { is_heard(word, @sounds) }
  }
  // The teller looks up when a sentence is finished, and before beginning any later one.
  claim every line in @lines {
    every word in line.words { line.starts <= word.ends < line.glance }
  }
  claim every later in 0..@lines.size {
    every earlier in 0..later { @lines[earlier].glance < @lines[later].starts }
  }

// The robot hears a word's cue at the tick when the word ends.
spec fn is_heard(word: Word, sounds: [Cue?]) -> Bool {
  word.ends < sounds.size and sounds[word.ends] == word.cue
}

pub fn Script.new(sentences: [Text]) -> Script {
  claim result.lines.size == sentences.size

  var script = Script {}
  for sentence in sentences { script.say(sentence) }
  script
}

fn Script.say(edit self, sentence: Str) {
  claim @lines.size == old @lines.size + 1

  starts = @sounds.size
  var words = List<Word>()
  for text in sentence.words() {
    invariant every word in words { is_heard(word, @sounds) }

    cue = recognize(text)
    @sounds.grow_by(if cue == :pause { pause_length } else { 2 + text.char_count() }, none)
    words.push(Word { text, cue, ends: @sounds.size })
    @sounds.push(cue)
  }

  @sounds.grow_by(glance_delay, none)
  @lines.push(Line { words, starts, glance: @sounds.size - 1 })
  @sounds.grow_by(reaction_time, none)
}
