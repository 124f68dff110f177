// The sizes and shapes on the diagram's board: its cards, their trays and the arrows' curves.
import ./cue { Cue }
import ./design { Design, MoodId, Spot, board_height, board_width }

// A mood is drawn as a card, centered on its spot.
pub const card_width = 104
pub const card_height = 90
pub const card_half_width = F64(card_width) / 2.0
pub const card_half_height = F64(card_height) / 2.0

// A cue is drawn as a round token. Its width includes the outline that the style sheet gives it.
pub const token_radius = 13.0
pub const token_width = 2.0 * token_radius + 1.5
const token_spacing = 28.0

// A mood's cues that have no arrow wait in a tray, whose center is `tray_drop` below its card's.
const tray_drop = card_half_height + 20.0
pub const tray_half_width = token_spacing * F64(Cue.all.size) / 2.0 + 2.0
pub const tray_half_height = 16.0

// A mood is kept this far inside the board, which leaves room for the cues under its card.
pub const side_margin = 96
pub const top_margin = 66
pub const bottom_margin = 84

const arrow_gap = 5.0
const arrow_bend = 46.0

pub data Point { x: F64, y: F64 }

pub fn point_at(spot: Spot) -> Point { Point { x: F64(spot.x), y: F64(spot.y) } }

pub fn Point.shifted(self, dx: F64, dy: F64) -> Point { Point { x: @x + dx, y: @y + dy } }

pub fn Point.distance_to(self, other: Point) -> F64 { (other.x - @x).hypot(other.y - @y) }

pub fn Point.is_on_board(self) -> Bool {
  0.0 <= @x <= F64(board_width) and 0.0 <= @y <= F64(board_height)
}

pub fn Point.nearest_spot(self) -> Spot {
  Spot {
    x: @x.round().to_int_clamped(side_margin, board_width - side_margin),
    y: @y.round().to_int_clamped(top_margin, board_height - bottom_margin),
  }
}

// Where cards overlap, this is the one that's drawn on top.
pub fn mood_under(design: Design, point: Point) -> MoodId? {
  design.moods.keys().last_where(id => {
    center = point_at(design.mood(id).spot)
    (point.x - center.x).abs() <= card_half_width and (point.y - center.y).abs() <= card_half_height
  })
}

pub fn tray_center(spot: Spot) -> Point { point_at(spot).shifted(0.0, tray_drop) }

// Each cue has a place of its own in the tray.
pub fn tray_place(spot: Spot, cue: Cue) -> Point {
  tray_center(spot).shifted(offset_in_row(Int(cue), Cue.all.size), 0.0)
}

pub fn is_in_tray(spot: Spot, point: Point) -> Bool {
  Cue.all.any(cue => tray_place(spot, cue).distance_to(point) < token_spacing)
}

// Whether a mood's card or its tray comes within `margin` of a point.
pub fn is_near_mood(spot: Spot, point: Point, margin: F64) -> Bool {
  (across, down) = ((point.x - F64(spot.x)).abs(), point.y - F64(spot.y))
  (across < card_half_width + margin and down.abs() < card_half_height + margin)
    or (across < tray_half_width + margin and (down - tray_drop).abs() < tray_half_height + margin)
}

// How far one token is from the middle of a row of them.
pub fn offset_in_row(index: Int, count: Int) -> F64 {
  (F64(index) - F64(count - 1) / 2.0) * token_spacing
}

// A quadratic curve.
pub data Curve { from: Point, control: Point, to: Point }

// An arrow runs from the edge of one card to the edge of another. It bends to its own left, so
// that an arrow coming back doesn't lie on top of it.
pub fn curve_between(from: Point, to: Point) -> Curve {
  bend = arrow_bend / max(1.0, from.distance_to(to))
  middle = Point { x: (from.x + to.x) / 2.0, y: (from.y + to.y) / 2.0 }
  control = middle.shifted((to.y - from.y) * bend, (from.x - to.x) * bend)
  Curve { from: card_edge(from, control), control, to: card_edge(to, control) }
}

// Where a line from a card's center toward a point leaves the card.
pub fn card_edge(center: Point, toward: Point) -> Point {
  (dx, dy) = (toward.x - center.x, toward.y - center.y)
  across = dx.abs() / (card_half_width + arrow_gap)
  down = dy.abs() / (card_half_height + arrow_gap)
  reach = max(1.0, max(across, down))
  center.shifted(dx / reach, dy / reach)
}

// How far `beside_middle` can go before it leaves the curve.
pub fn Curve.half_length(self) -> F64 { max(60.0, @from.distance_to(@to)) / 2.0 }

// The point that's `offset` along the curve from its middle, near enough.
pub fn Curve.beside_middle(self, offset: F64) -> Point {
  t = 0.5 + offset / (2.0 * @half_length())
  (a, b, c) = ((1.0 - t) * (1.0 - t), 2.0 * t * (1.0 - t), t * t)
  Point { x: a * @from.x + b * @control.x + c * @to.x, y: a * @from.y + b * @control.y + c * @to.y }
}

pub fn Curve.final_degrees(self) -> F64 {
  (@to.y - @control.y).atan2(@to.x - @control.x).to_degrees()
}
