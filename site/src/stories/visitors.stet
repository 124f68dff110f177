// Makes up the people who come to see the robot.
import random { Rng }
import ../rules/cue { is_in_word, recognize }
import ../rules/script { Script }
import ./story { Deck }
import ./week { Day }

pub type Hair = bun | curls | bob | tufts | cap | quiff

// `skin`, `hair_color` and `coat` each pick one of `shades` colors in the style sheet.
pub data Looks { hair: Hair, skin: Int, hair_color: Int, coat: Int, has_glasses: Bool }

// `run_on` has the line and the place of each word that was written with no space after it.
pub data Visitor { name: Text, looks: Looks, script: Script, run_on: Set<(Int, Int)> = Set() }

pub fn Visitor.has_space_after(self, line: Int, word: Int) -> Bool { not @run_on.has((line, word)) }

// Everyone meets the same visitors first, and this seed opens with a funeral.
pub const first_seed: u32 = 2

const shades = 5

const names: List<Text> = [
  "Maud", "Otis", "Priya", "Wendell", "Bea", "Kofi", "Ingrid", "Tomás", "Mei", "Horace", "Yusuf",
  "Dot", "Anouk", "Desmond", "Noor", "Lev", "Philippa", "Sunil", "Greta", "Barnaby",
]

// The same day and seed always bring the same people, so two designs can be compared fairly.
pub fn visitors_on(day: Day, seed: u32) -> List<Visitor> {
  var rng = random.stream(seed, Int(day))
  var deck = Deck(random.new(rng.next()))
  plots = day.plots()
  var visitors = List<Visitor>()
  for i, name in rng.sample(names, plots.size) {
    visitors.push(Visitor { name, looks: any_looks(edit rng), script: Script(deck.tell(plots[i])) })
  }

  visitors
}

pub const sample_story = """
  I won a cruise in a raffle, for two, with a balcony.
  But the captain kept asking us which way was north.
  So we sank.
  ...
  Ha! They've offered me another cruise to make up for it.
  """

// Someone to tell the player's own story, which has a sentence on each line.
pub fn stand_in(story: Str) -> Visitor {
  lines = story.lines().filter(line => not line.is_blank()).map(with_plain_spaces)
  var sentences = List<Text>(), run_on = Set<(Int, Int)>()
  for i, line in lines {
    var words = List<Text>()
    for written in line.words() {
      for j, word in split_at_cues(written) {
        if j > 0 { _ = run_on.add((i, words.size - 1)) }
        words.push(word)
      }
    }

    sentences.push(words.join(" "))
  }

  looks = Looks { hair: :curls, skin: 2, hair_color: 1, coat: 0, has_glasses: true }
  Visitor { name: "Your stand-in", looks, script: Script(sentences), run_on }
}

// Pasted text often has other kinds of space, which would join a cue to the word beside it.
fn with_plain_spaces(line: Str) -> Text {
  var plain = ""
  for char in line.chars {
    plain.push_char(if "{char}".is_blank() { ' ' } else { char })
  }

  plain
}

// The hyphens and apostrophes. One of these by itself doesn't end a word.
const joiners: List<Text> = ["-", "\u{2010}", "\u{2011}", "\u{ad}", "'", "’"]

// Makes two words of "died—it", so that the cue is heard. Text with no cue, like "3.5", stays
// whole.
fn split_at_cues(written: Str) -> List<Text> {
  var words = List<Text>(), word = "", punctuation = ""
  for char in written.chars {
    if not is_in_word(char) {
      punctuation.push_char(char)
    } else {
      is_between_words = 0 < punctuation.size < word.size and not joiners.has(punctuation)
      if is_between_words { words.push(replace(edit word, "")) }
      punctuation.clear()
    }

    word.push_char(char)
  }

  words.push(word)
  if words.any(it => recognize(it) is not none) { words } else { [Text(written)] }
}

fn any_looks(edit rng: Rng) -> Looks {
  Looks {
    hair: Hair.all[rng.below(Hair.all.size)],
    skin: rng.below(shades),
    hair_color: rng.below(shades),
    coat: rng.below(shades),
    has_glasses: rng.chance(0.4),
  }
}
