// What a visitor feels as their story goes on, and what they make of the face that they see.
// Unlike the robot, they remember: good news isn't good if it comes straight after a loss.
import ./cue { Cue }
import ./expression { Expression, Reading }
import ./script { Word }

pub table Feeling | hopes_for: Expression | label: Str {
  settled         | :attentive            | "making small talk"
  glad            | :delighted            | "glad"
  playful         | :amused               | "joking"
  uneasy          | :concerned            | "uneasy"
  grieving        | :sorry                | "grieving"
  bittersweet     | :sorry                | "still grieving, whatever the good news"
  brave           | :sorry                | "joking so as not to cry"
  mending         | :sorry                | "sad, but ready to move on"
  aggrieved       | :outraged             | "aggrieved"
  galled          | :outraged             | "galled by someone else's luck"
  relieved        | :delighted            | "glad to be rid of it"
}

// The cue that makes them hope for their look. In grief or anger, it may not be the latest one.
pub table Feeling.cause(self) -> Cue? {
  :settled              => none
  :glad                 => :good_news
  :playful              => :joke
  :uneasy               => :warning
  :grieving or :bittersweet or :brave or :mending or :relieved => :loss
  :aggrieved or :galled => :complaint
}

pub fn Feeling.is_raw(self) -> Bool {
  claim result == (@hopes_for == :sorry and self != :mending)

  self is :grieving | :bittersweet | :brave
}

pub fn Feeling.is_cross(self) -> Bool {
  claim result == (@hopes_for == :outraged)

  self is :aggrieved | :galled
}

// The feeling after one more word of the story.
pub fn Feeling.after_saying(self, word: Word) -> Feeling {
  // A grave loss differs from another only to someone who is cross, who grieves all the same.
  claim result == if word.is_grave_loss() and @is_cross() { :grieving } else { @after(word.cue) }
  claim if word.cue != :loss { result == @after(word.cue) }

  if word.is_grave_loss() { :grieving } else { @after(word.cue) }
}

// The same for any word but a grave loss. All that counts then is its cue, if it has one.
pub fn Feeling.after(self, sound: Cue?) -> Feeling {
  claim if sound is none { result == self }
  claim if result.hopes_for != @hopes_for { result.cause() == sound }

  // Grief begins with a loss that they mind, and only a pause ends it.
  claim result.is_raw()
    == if @is_raw() { sound != :pause } else { sound == :loss and not @is_cross() }

  // Anger begins with a complaint, unless they're grieving, and only a loss or a joke ends it.
  claim result.is_cross()
    == if @is_cross() {
      sound != :loss and sound != :joke
    } else {
      sound == :complaint and not @is_raw()
    }

  // Silence never changes the face that they hope for, so waiting can't make a right face wrong.
  claim if sound == :pause { result.hopes_for == @hopes_for }

  // Otherwise, they hope for the face that suits what they've just said.
  claim if not result.is_raw() and not result.is_cross() {
    match sound {
      some(:good_news) | some(:loss) => result.hopes_for == :delighted
      some(:warning) => result.hopes_for == :concerned
      some(:joke) => result.hopes_for == :amused
      else => true
    }
  }

  cue = sound else return self
  if @is_raw() { return in_grief(cue) }
  if @is_cross() { return in_anger(cue) }
  match cue {
    :good_news => :glad
    :loss => :grieving
    :warning => :uneasy
    :joke => :playful
    :pause => self
    :complaint => :aggrieved
  }
}

table in_grief(cue: Cue) -> Feeling {
  :pause     => :mending
  :good_news => :bittersweet
  :joke      => :brave
  else       => :grieving
}

table in_anger(cue: Cue) -> Feeling {
  :good_news => :galled
  :loss      => :relieved
  :joke      => :playful
  else       => :aggrieved
}

pub table Verdict | points: Int | label: Str {
  touched         | 2           | "Touched"
  close           | 1           | "Nearly"
  puzzled         | 0           | "Puzzled"
  hurt            | -2          | "Hurt"
}

pub fn judge(feeling: Feeling, seen: Reading) -> Verdict {
  claim (result == :touched) == (seen.expression == feeling.hopes_for and not seen.is_faint())

  // Cheer hurts the sad and the angry, and anger hurts the cheerful, however faint it is.
  claim (result == :hurt) == match feeling.hopes_for {
    :sorry | :outraged => seen.expression is :delighted | :amused
    :delighted | :amused => seen.expression == :outraged
    :attentive | :concerned => false
  }

  // Nobody is hurt by the face that they hoped for, or by one that's merely attentive.
  claim if seen.expression == feeling.hopes_for or seen.expression == :attentive { result != :hurt }

  if seen.expression != feeling.hopes_for {
    return judge_mismatch(feeling.hopes_for, seen.expression)
  }

  if seen.is_faint() { :close } else { :touched }
}

table judge_mismatch(hoped_for: Expression, seen: Expression) -> Verdict {
  :sorry or :outraged   | :delighted or :amused => :hurt
  :delighted or :amused | :outraged             => :hurt
  :delighted            | :amused               => :close
  :amused               | :delighted            => :close
  :sorry                | :concerned            => :close
  _                     | _                     => :puzzled
}
