// Sunday's story, which the player writes and a stand-in tells.
//
// Each line is split into words just once, here. A word keeps its punctuation, and knows whether a
// space came after it. The robot hears any word that's a cue, and the stage and the replay show
// each word and then its space, which gives back the line as it was written.
import ../rules/cue { is_in_word, recognize }
import ../rules/script { Script, Written }
import ./visitors { Looks, Visitor }

pub const sample_story = """
  I won a cruise in a raffle, for two, with a balcony.
  But the captain kept asking us which way was north.
  So we sank.
  ...
  Ha! They've offered me another cruise to make up for it.
  """

// Someone to tell the player's own story, which has a sentence on each line.
pub fn stand_in(story: Str) -> Visitor {
  sentences = story.lines().filter(line => not line.is_blank()).map(words_in)
  looks = Looks { hair: :curls, skin: 2, hair_color: 1, coat: 0, has_glasses: true }
  Visitor { name: "Your stand-in", looks, script: Script.of_words(sentences) }
}

fn words_in(line: Str) -> List<Written> {
  var words = List<Written>()
  plain = with_plain_spaces(line)
  for between_spaces in plain.words() {
    pieces = split_at_cues(between_spaces)
    for i, text in pieces {
      words.push(Written { text, has_space_after: i == pieces.size - 1 })
    }
  }

  words
}

// Pasted text often has other kinds of space, which would join a cue to the word beside it.
fn with_plain_spaces(line: Str) -> Text {
  var plain = ""
  for char in line.chars {
    plain.push_char(if "{char}".is_blank() { ' ' } else { char })
  }

  plain
}

// The hyphens and apostrophes. One of these by itself doesn't end a word.
const joiners: List<Text> = ["-", "\u{2010}", "\u{2011}", "\u{ad}", "'", "’"]

// Makes two words of "died—it", so that the cue is heard. Text with no cue, like "3.5", stays
// whole.
fn split_at_cues(written: Str) -> List<Text> {
  var words = List<Text>(), word = "", punctuation = ""
  for char in written.chars {
    if not is_in_word(char) {
      punctuation.push_char(char)
    } else {
      is_between_words = 0 < punctuation.size < word.size and not joiners.has(punctuation)
      if is_between_words { words.push(replace(edit word, "")) }
      punctuation.clear()
    }

    word.push_char(char)
  }

  words.push(word)
  if words.any(it => recognize(it) is not none) { words } else { [Text(written)] }
}
