import ./design { Mood, Spot }
import ./face { Face }

fn moods_at(spots: [(Int, Int)]) -> Design {
  moods = spots.map(((x, y)) => Mood { name: "Mood", pose: Face {}, spot: Spot { x, y } })
  var design = Design(moods[0])
  for mood in moods[1..] { _ = design.add(mood) }
  design
}

test "every arrow of any design is drawn once, between its own moods" (
  arrows: List<(Exit, MoodId)>,
) {
  var design = moods_at(List.filled_by(8, i => (100 * i, 50 * i)))
  for (exit, to) in arrows { design.connect(exit, to) }
  drawn =
    links_in(design).flat_map(link => link.tokens.map(token => (link.from, token.cue, link.to)))
  expect drawn.size == design.arrows.size
  expect design.arrows.all((exit, to) => drawn.has((exit.from, exit.cue, to)))
}

test "a token slides off a card that's in its arrow's way" {
  var design = moods_at([(100, 200), (700, 200), (400, 200)])
  design.connect(Exit { from: 0, cue: :loss }, 1)
  expect links_in(design)[0].tokens[0].at.x.round() == 310.0
}

test "the tokens of arrows that cross are kept apart" {
  var design = moods_at([(100, 100), (700, 340), (100, 340), (700, 100)])
  design.connect(Exit { from: 0, cue: :loss }, 1)
  design.connect(Exit { from: 2, cue: :joke }, 3)
  links = links_in(design)
  expect links[0].tokens[0].at.distance_to(links[1].tokens[0].at) >= 28.0
}
