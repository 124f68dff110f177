// Lays out the diagram's arrows. All the cues that lead from one mood to another share a line.
import ./cue { Cue }
import ./design { Design, Exit, MoodId, board_height, board_width }
import ./layout { Curve, Point, is_near_mood, point_at, token_width }

// A token that has no room on its line goes beside it, and `tether` is where it's tied on.
pub data Token { key cue: Cue, at: Point, tether: Point? = none }
pub data Link { from: MoodId, to: MoodId, curve: Curve, tokens: List<Token> }

// How far a row of tokens may slide from the middle of its line, in the order that they're tried.
const slides = [0.0, -30.0, 30.0, -60.0, 60.0, -90.0, 90.0]

// A token that its row has no room for looks for a place in rings, enough to span the board.
const search_step = 8.0
const search_rings = 115

pub fn links_in(design: Design) -> List<Link> {
  var links = List<Link>(), taken = List<Point>()
  for from, source in design.moods {
    for to, target in design.moods {
      cues = cues_between(design, from, to)
      if cues.is_empty() { continue }
      curve = layout.curve_between(point_at(source.spot), point_at(target.spot))
      tokens = slides
          .filter_map(slide => row_on(curve, cues, slide))
          .first_where(row => is_row_clear(row, design, taken))
        else []
      for token in tokens { taken.push(token.at) }
      links.push(Link { from, to, curve, tokens })
    }
  }

  // The rows that didn't fit are split up, and go in the gaps that are left, clear of any tip.
  for link in links { taken.push(link.curve.to) }
  for edit link in links {
    if not link.tokens.is_empty() { continue }
    for cue in cues_between(design, link.from, link.to) {
      token = token_near(link.curve, cue, design, taken)
      taken.push(token.at)
      link.tokens.push(token)
    }
  }

  links
}

fn cues_between(design: Design, from: MoodId, to: MoodId) -> List<Cue> {
  Cue.all.filter(cue => design.arrows.get(Exit { from, cue }) == to)
}

// This is none if the row would run off the end of the line.
fn row_on(curve: Curve, cues: [Cue], slide: F64) -> List<Token>? {
  if slide.abs() - layout.offset_in_row(0, cues.size) > curve.half_length() { return none }
  List.filled_by(cues.size, i => Token {
    cue: cues[i],
    at: curve.beside_middle(slide + layout.offset_in_row(i, cues.size)),
  })
}

fn is_row_clear(row: [Token], design: Design, taken: [Point]) -> Bool {
  for i, token in row {
    if not is_clear(token.at, design, taken) { return false }
    if i > 0 and token.at.distance_to(row[i - 1].at) < token_width { return false }
  }

  true
}

// A clear place on the line if there is one, and otherwise as near to it as can be found.
fn token_near(curve: Curve, cue: Cue, design: Design, taken: [Point]) -> Token {
  steps = (curve.half_length() / search_step).to_int_clamped(0, board_width)
  along = List
    .filled_by(2 * steps + 1, i => F64(i - steps) * search_step)
    .sorted_by(offset => offset.abs())
    .map(offset => curve.beside_middle(offset))
  if along.first_where(at => is_clear(at, design, taken)) is some(at) { return Token { cue, at } }

  // A tether that's tied on behind a card wouldn't show whose it is.
  tether = along.first_where(at => layout.mood_under(design, at) is none) else along[0]
  for ring in 1..=search_rings {
    (distance, tries) = (F64(ring) * search_step, 8 * ring)
    for i in 0..tries {
      angle = (360.0 * F64(i) / F64(tries)).to_radians()
      at = tether.shifted(distance * angle.cos(), distance * angle.sin())
      if is_clear(at, design, taken) { return Token { cue, at, tether } }
    }
  }

  Token { cue, at: along[0] }
}

// Whether a token here would be on the board, and miss every card, tray and token. Every mood's
// tray counts, or the tokens would move whenever another mood was selected.
fn is_clear(at: Point, design: Design, taken: [Point]) -> Bool {
  margin = token_width / 2.0
  margin <= at.x <= F64(board_width) - margin
    and margin <= at.y <= F64(board_height) - margin
    and not design.moods.any((_, mood) => is_near_mood(mood.spot, at, margin))
    and taken.all(other => other.distance_to(at) >= token_width)
}
