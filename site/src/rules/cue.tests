test "every word on a cue's list is heard as that cue" {
  cue = each(Cue.all)
  for word in cue.words.words() { expect recognize(word) == cue }
}

test "capitals and punctuation are ignored" {
  expect recognize("“Wonderful!”") == :good_news
  expect recognize("DEAD.") == :loss
  expect recognize("...") == :pause
}

test "part of a word isn't a cue" {
  expect recognize(each("butter", "won't", "hat", "deadline", "good-for-nothing", "well…", "!", ""))
    is none
}

test "a letter from another alphabet isn't punctuation" {
  expect recognize(each("Sadé", "Éwon", "haß", "жbut")) is none
  expect recognize(each("«Sad»", "¡sad!", "sad🙁")) == :loss
}

test "any cue is heard in capitals or in quotes, and none with a letter more" {
  cue = each(Cue.all.filter(it => it != :pause))
  for word in cue.words.words() {
    expect recognize("(“{word.upper_ascii()}?!”)") == cue
    for letter in ["x", "X", "é"] {
      expect recognize("{letter}{word}") is none and recognize("{word}{letter}") is none
    }
  }
}

test "the robot hears each grave word as just a loss" {
  expect recognize(each(grave_words)) == :loss
}
