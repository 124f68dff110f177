test "every word on a cue's list is heard as that cue" {
  cue = each(Cue.all)
  for word in cue.words.words() { expect recognize(word) == cue }
}

test "capitals and punctuation are ignored" {
  expect recognize("“Wonderful!”") == :good_news
  expect recognize("DEAD.") == :loss
  expect recognize("...") == :pause
}

test "part of a word isn't a cue" {
  expect recognize(each("butter", "won't", "hat", "deadline", "good-for-nothing", "well…", "!", ""))
    is none
}
