// Where things go on the diagram's board.
import ./cue { Cue }
import ./design { Design, MoodId, Spot, board_height, board_width, max_moods }

// A mood is drawn as a card, centered on its spot.
const card_width = 104
const card_height = 90
pub const card_half_width = F64(card_width) / 2.0
pub const card_half_height = F64(card_height) / 2.0

// A mood is kept this far inside the board, which leaves room for the cues under its card.
const side_margin = 96
const top_margin = 66
const bottom_margin = 84

const arrow_gap = 5.0
const arrow_bend = 46.0

pub data Point { x: F64, y: F64 }

pub fn point_at(spot: Spot) -> Point { Point { x: F64(spot.x), y: F64(spot.y) } }

pub fn Point.shifted(self, dx: F64, dy: F64) -> Point { Point { x: @x + dx, y: @y + dy } }

pub fn Point.distance_to(self, other: Point) -> F64 { (other.x - @x).hypot(other.y - @y) }

pub fn Point.is_on_board(self) -> Bool {
  0.0 <= @x <= F64(board_width) and 0.0 <= @y <= F64(board_height)
}

pub fn Point.nearest_spot(self) -> Spot {
  Spot {
    x: @x.round().to_int_clamped(side_margin, board_width - side_margin),
    y: @y.round().to_int_clamped(top_margin, board_height - bottom_margin),
  }
}

// Where cards overlap, this is the one that's drawn on top.
pub fn mood_under(design: Design, point: Point) -> MoodId? {
  design.moods.keys().last_where(id => {
    center = point_at(design.mood(id).spot)
    (point.x - center.x).abs() <= card_half_width and (point.y - center.y).abs() <= card_half_height
  })
}

pub const token_spacing = 28.0
const tray_drop = card_half_height + 20.0
const tray_half_width = token_spacing * F64(Cue.all.size) / 2.0 + 2.0
const tray_half_height = 16.0

// A mood's cues that have no arrow wait in a tray under its card, each in a place of its own.
pub fn tray_place(spot: Spot, cue: Cue) -> Point {
  point_at(spot).shifted(offset_in_row(Int(cue), Cue.all.size), tray_drop)
}

pub fn is_in_tray(spot: Spot, point: Point) -> Bool {
  Cue.all.any(cue => tray_place(spot, cue).distance_to(point) < token_spacing)
}

// Whether a mood's card or its tray comes within `margin` of a point.
pub fn covers(spot: Spot, point: Point, margin: F64) -> Bool {
  (across, down) = ((point.x - F64(spot.x)).abs(), point.y - F64(spot.y))
  (across < card_half_width + margin and down.abs() < card_half_height + margin)
    or (across < tray_half_width + margin and (down - tray_drop).abs() < tray_half_height + margin)
}

// How far one token is from the middle of a row of them.
pub fn offset_in_row(index: Int, count: Int) -> F64 {
  (F64(index) - F64(count - 1) / 2.0) * token_spacing
}

// Whether a card could go at a spot without covering another.
pub fn has_room(design: Design, spot: Spot) -> Bool {
  design.moods.all((_, mood) => gap(mood.spot, spot) > card_width)
}

// The places that new moods go first, in a ring so that arrows between them miss the others.
const ring = [
  (660, 210), (560, 350), (330, 350), (560, 70), (130, 350), (200, 70), (130, 210), (390, 90),
]

// Whether a card may be put here.
spec fn is_place(spot: Spot) -> Bool {
  side_margin <= spot.x <= board_width - side_margin
    and top_margin <= spot.y <= board_height - bottom_margin
}

// The area that two cards have in common.
fn overlap(a: Spot, b: Spot) -> Int {
  max(0, card_width - (a.x - b.x).abs()) * max(0, card_height - (a.y - b.y).abs())
}

spec fn covers_at_most(design: Design, spot: Spot, area: Int) -> Bool {
  every _, mood in design.moods { overlap(mood.spot, spot) <= area }
}

// Where a new mood goes.
pub fn free_spot(design: Design) -> Spot {
  claim is_place(result)

  // Its card overlaps no other if the board has a place for that, and never hides most of one.
  claim every spot: Spot {
    if is_place(spot) and covers_at_most(design, spot, 0) { covers_at_most(design, result, 0) }
  }

  claim covers_at_most(design, result, card_width * card_height / 2)

  proof some_place_hides_no_card(design)
  spots = ring.map(((x, y)) => Spot { x, y })
  spots.first_where(spot => has_room(design, spot)) else least_crowded_place(design)
}

fn least_crowded_place(design: Design) -> Spot {
  claim is_place(result)
  claim every spot: Spot {
    if is_place(spot) { crowding(design, result) <= crowding(design, spot) }
  }

  var best = Spot { x: side_margin, y: top_margin }
  var least = crowding(design, best)
  for x in side_margin..=board_width - side_margin {
    for y in top_margin..=board_height - bottom_margin {
      invariant is_place(best) and least == crowding(design, best)
      invariant every spot: Spot {
        if is_place(spot) and (spot.x < x or (spot.x == x and spot.y < y)) {
          least <= crowding(design, spot)
        }
      }

      here = crowding(design, Spot { x, y })
      if here < least { (best, least) = (Spot { x, y }, here) }
    }
  }

  best
}

// The most that a card here would cover of another. If that's nothing, it's the space between it
// and the nearest, made negative, since arrows need room too.
fn crowding(design: Design, spot: Spot) -> Int {
  claim every area: Size { (result <= area) == covers_at_most(design, spot, area) }

  var most = -board_width
  for _, mood in design.moods {
    space =
      max((mood.spot.x - spot.x).abs() - card_width, (mood.spot.y - spot.y).abs() - card_height)
    most = max(most, if space < 0 { overlap(mood.spot, spot) } else { -space })
  }

  most
}

// Nine cards fit side by side, three by three, and no other card can be mostly under two of them.
// There are eight moods at most, so one of the nine hides none.
proof fn some_place_hides_no_card(design: Design) {
  claim any spot: Spot {
    is_place(spot) and covers_at_most(design, spot, card_width * card_height / 2)
  }

  prove any index in 0..9 {
    every id in 0..max_moods {
      if design.moods.get(id) is some(mood) { not is_centered_on(mood.spot, one_of_nine(index)) }
    }
  }
}

spec fn one_of_nine(index: Int) -> Spot {
  require 0 <= index < 9

  Spot { x: side_margin + index % 3 * card_width, y: top_margin + index / 3 * card_height }
}

// Whether one card's center is on the other card.
spec fn is_centered_on(a: Spot, b: Spot) -> Bool {
  2 * (a.x - b.x).abs() < card_width and 2 * (a.y - b.y).abs() < card_height
}

fn gap(a: Spot, b: Spot) -> Int { max((a.x - b.x).abs(), (a.y - b.y).abs()) }

// A quadratic curve.
pub data Curve { from: Point, control: Point, to: Point }

// An arrow runs from the edge of one card to the edge of another. It bends to its own left, so
// that an arrow coming back doesn't lie on top of it.
pub fn curve_between(from: Point, to: Point) -> Curve {
  bend = arrow_bend / max(1.0, from.distance_to(to))
  middle = Point { x: (from.x + to.x) / 2.0, y: (from.y + to.y) / 2.0 }
  control = middle.shifted((to.y - from.y) * bend, (from.x - to.x) * bend)
  Curve { from: card_edge(from, control), control, to: card_edge(to, control) }
}

// Where a line from a card's center toward a point leaves the card.
pub fn card_edge(center: Point, toward: Point) -> Point {
  (dx, dy) = (toward.x - center.x, toward.y - center.y)
  across = dx.abs() / (card_half_width + arrow_gap)
  down = dy.abs() / (card_half_height + arrow_gap)
  reach = max(1.0, max(across, down))
  center.shifted(dx / reach, dy / reach)
}

// How far `beside_middle` can go before it leaves the curve.
pub fn Curve.half_length(self) -> F64 { max(60.0, @from.distance_to(@to)) / 2.0 }

// The point that's `offset` along the curve from its middle, near enough.
pub fn Curve.beside_middle(self, offset: F64) -> Point {
  t = 0.5 + offset / (2.0 * @half_length())
  (a, b, c) = ((1.0 - t) * (1.0 - t), 2.0 * t * (1.0 - t), t * t)
  Point { x: a * @from.x + b * @control.x + c * @to.x, y: a * @from.y + b * @control.y + c * @to.y }
}

pub fn Curve.final_degrees(self) -> F64 {
  (@to.y - @control.y).atan2(@to.x - @control.x).to_degrees()
}
