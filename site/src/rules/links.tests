import random
import ../helpers/robots { moods_at, stock_robot }

test "every arrow of any design is drawn once, between its own moods" (
  arrows: List<(Exit, MoodId)>,
) {
  var design = moods_at(List.filled_by(8, i => (100 * i, 50 * i)))
  for (exit, to) in arrows { design.connect(exit, to) }
  drawn =
    links_in(design).flat_map(link => link.tokens.map(token => (link.from, token.cue, link.to)))
  expect drawn.size == design.arrows.size
  expect design.arrows.all((exit, to) => drawn.has((exit.from, exit.cue, to)))
}

test "a token slides off a card that's in its arrow's way" {
  var design = moods_at([(100, 200), (700, 200), (400, 200)])
  design.connect(Exit { from: 0, cue: :loss }, 1)
  expect links_in(design)[0].tokens[0].at.x.round() == 310.0
}

test "the tokens of arrows that cross are kept apart" {
  var design = moods_at([(100, 100), (700, 340), (100, 340), (700, 100)])
  design.connect(Exit { from: 0, cue: :loss }, 1)
  design.connect(Exit { from: 2, cue: :joke }, 3)
  links = links_in(design)
  expect links[0].tokens[0].at.distance_to(links[1].tokens[0].at) >= 28.0
}

// These sizes are as the diagram draws them: a token has a radius of 13, a card reaches 52 by 45,
// and its tray reaches 86 by 16 from a point 65 below its center.
fn hidden_tokens(design: Design) -> Int {
  places = links_in(design).flat_map(link => link.tokens.map(token => token.at))
  places.count(at => {
    is_covered = design.moods.any((_, mood) => {
      (dx, dy) = ((at.x - F64(mood.spot.x)).abs(), at.y - F64(mood.spot.y))
      (dx < 65.0 and dy.abs() < 58.0) or (dx < 99.0 and (dy - 65.0).abs() < 29.0)
    })

    is_on_board = 13.0 <= at.x <= 787.0 and 13.0 <= at.y <= 427.0
    is_covered or not is_on_board or places.count(other => other.distance_to(at) < 26.0) > 1
  })
}

test "none of the stock robot's sixteen cues is under another, a card or any mood's tray" {
  expect stock_robot().arrows.size == 16 and hidden_tokens(stock_robot()) == 0
}

test "no cue is hidden, wherever eight moods are and even if every cue has an arrow" (seed: u64) {
  var rng = random.new(seed)
  spread = each(1, 30, 100)
  spots = List.filled_by(8, _ => (rng.below(8 * spread + 1), rng.below(22 * spread / 5 + 1)))
  var design = moods_at(spots)
  for from in 0..8 {
    for cue in Cue.all {
      design.connect(Exit { from, cue }, (from + 1 + rng.below(7)) % 8)
    }
  }

  expect design.arrows.size == 48 and hidden_tokens(design) == 0
}

test "a cue that has no room on its arrow is tethered to it, and no other is" {
  var design = moods_at([(200, 200), (200, 330), (600, 200)])
  design.connect(Exit { from: 0, cue: :loss }, 1)
  design.connect(Exit { from: 0, cue: :joke }, 2)
  links = links_in(design)
  tether = links[0].tokens[0].tether else panic("the tray is on that arrow")
  expect 245.0 < tether.y < 285.0 and 200.0 < tether.x < 250.0
  expect hidden_tokens(design) == 0 and links[1].tokens[0].tether is none
}
