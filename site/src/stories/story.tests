import ../rules/cue { Cue, recognize }

// The cues that a part may be heard as. An aftermath may mention the funeral.
fn allowed_cues(part: Part) -> List<List<Cue>> {
  match part {
    :small_talk | :detail => [[]]
    :news | :more | :reprieve | :silver_lining | :luck => [[:good_news]]
    :joke | :brave_joke | :last_laugh => [[:joke]]
    :warning | :relapse => [[:warning]]
    :loss | :blow | :riddance => [[:loss]]
    :aftermath => [[], [:loss]]
    :pause => [[:pause]]
    :complaint => [[:complaint]]
  }
}

test "every line of every topic is filled in, and is heard as just the cue for its part" (
  seed: u16,
) {
  var deck = Deck(random.new(seed))
  for _ in topics.joys {
    for i, sentence in deck.tell(Part.all) {
      expect allowed_cues(Part.all[i]).has(sentence.words().list().filter_map(recognize))
      expect not ["NAME", "[", "]", "|"].any(mark => sentence.contains(mark))
    }
  }
}

test "a sudden blow has its cue last" {
  for joy in topics.joys { expect recognize(joy.blow.cut_last(' ').1 else "") == :loss }
}

test "a topic keeps its name through a story, and the next story has another topic" (seed: u16) {
  var deck = Deck(random.new(seed))
  story = deck.tell([:news, :blow, :blow])
  expect story[1] == story[2]
  expect deck.tell([:news, :aftermath])[1] != deck.tell([:news, :aftermath])[1]
}
