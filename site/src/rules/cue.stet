// All that the robot can hear. It knows a few dozen words, and nothing about what they mean.
import json { Json }
import unicode

pub table Cue | label: Str    | words: Str {
  good_news   | "good news"   | "wonderful won lucky luckily thrilled proud happy good inherited promoted engaged married born congratulations hooray"
  loss        | "a loss"      | "died dead funeral lost gone sank burned collapsed closed eaten melted buried destroyed fired sad"
  warning     | "a “but”"     | "but however unfortunately until although suddenly"
  joke        | "a joke"      | "ha haha joke joked funny hilarious laugh laughed laughing"
  pause       | "a pause"     | "…"
  complaint   | "a complaint" | "stole stolen cheats cheated unfair rude awful horrible hate dreadful blames blamed"
}

pub Cue is Json

// An accent may be a character of its own, which comes after its letter.
pub fn is_in_word(char: Char) -> Bool {
  unicode.is_letter(char) or char is '0'..='9' | '\u{300}'..='\u{36f}'
}

// Capitals, and the punctuation around a word, make no difference.
fn letters_of(word: Str) -> Text {
  unicode.trim_where(word, char => not is_in_word(char)).lower_ascii()
}

// Dots by themselves are a pause.
pub fn recognize(word: Str) -> Cue? {
  if word == "…" or word == "..." { return :pause }
  letters = letters_of(word)
  Cue.all.first_where(cue => cue.words.words().any(known => known == letters))
}

// The losses that no visitor is ever glad of. To the robot, they're like any other.
pub const grave_words: List<Text> = ["died", "dead", "funeral", "buried", "sad"]

pub fn is_grave(word: Str) -> Bool { grave_words.has(letters_of(word)) }
