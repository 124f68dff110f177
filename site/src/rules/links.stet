// Lays out the diagram's arrows. All the cues that lead from one mood to another share a line.
import ./cue { Cue }
import ./design { Design, Exit, MoodId }
import ./layout { Curve, Point, card_half_height, card_half_width, point_at, token_spacing }

pub data Token { key cue: Cue, at: Point }
pub data Link { from: MoodId, to: MoodId, curve: Curve, tokens: List<Token> }

// How far a row of tokens may slide from the middle of its line, in the order that they're tried.
const slides = [0.0, -30.0, 30.0, -60.0, 60.0, -90.0, 90.0]

pub fn links_in(design: Design) -> List<Link> {
  var links = List<Link>()
  for from, source in design.moods {
    for to, target in design.moods {
      cues = Cue.all.filter(cue => design.arrows.get(Exit { from, cue }) == to)
      if cues.is_empty() { continue }
      curve = layout.curve_between(point_at(source.spot), point_at(target.spot))
      rows = slides.map(slide => row_on(curve, cues, slide))
      clear = rows.find_where(row => row.all(token => {
        is_clear(token.at, design, links) and not layout.is_in_tray(source.spot, token.at)
      }))

      links.push(Link { from, to, curve, tokens: rows[clear else 0] })
    }
  }

  links
}

fn row_on(curve: Curve, cues: [Cue], slide: F64) -> List<Token> {
  List.filled_by(cues.size, i => Token {
    cue: cues[i],
    at: curve.beside_middle(slide + layout.offset_in_row(i, cues.size)),
  })
}

// Whether a token here would miss every card, and the tokens that have been placed so far.
fn is_clear(at: Point, design: Design, placed: [Link]) -> Bool {
  margin = token_spacing / 2.0
  is_on_card = design.moods.any((_, mood) => {
    center = point_at(mood.spot)
    (at.x - center.x).abs() < card_half_width + margin
      and (at.y - center.y).abs() < card_half_height + margin
  })

  not is_on_card
    and placed.all(link => link.tokens.all(token => token.at.distance_to(at) >= token_spacing))
}
