// Where a new mood's card goes. Add a mood takes the first of its usual spots that's well clear of
// every card, and if none is, the least crowded place on the whole board.
import ./design { Design, Spot, board_height, board_width, max_moods }
import ./layout { bottom_margin, card_height, card_width, side_margin, top_margin }

// They're in a ring, so that arrows between them miss the others.
const usual_spots = [
  (660, 210), (560, 350), (330, 350), (560, 70), (130, 350), (200, 70), (130, 210), (390, 90),
]

pub fn free_spot(design: Design) -> Spot {
  claim is_place(result)

  // Its card overlaps no other if the board has a place for that, and never hides most of one.
  claim every spot: Spot {
    if is_place(spot) and overlaps_at_most(design, spot, 0) { overlaps_at_most(design, result, 0) }
  }

  claim overlaps_at_most(design, result, card_width * card_height / 2)

  proof some_place_hides_no_card(design)
  spots = usual_spots.map(((x, y)) => Spot { x, y })
  spots.first_where(spot => is_well_clear(design, spot)) else least_crowded_place(design)
}

// Whether a spot is more than a card's width from every mood's, either across or down. That leaves
// a space between the cards, which is more than not overlapping. A cue that's let go makes a mood
// only at such a spot.
pub fn is_well_clear(design: Design, spot: Spot) -> Bool {
  design.moods.all((_, mood) => {
    (mood.spot.x - spot.x).abs() > card_width or (mood.spot.y - spot.y).abs() > card_width
  })
}

fn least_crowded_place(design: Design) -> Spot {
  claim is_place(result)
  claim every spot: Spot {
    if is_place(spot) { crowding(design, result) <= crowding(design, spot) }
  }

  var best = Spot { x: side_margin, y: top_margin }
  var least = crowding(design, best)
  for x in side_margin..=board_width - side_margin {
    for y in top_margin..=board_height - bottom_margin {
      invariant is_place(best) and least == crowding(design, best)
      invariant every spot: Spot {
        if is_place(spot) and (spot.x < x or (spot.x == x and spot.y < y)) {
          least <= crowding(design, spot)
        }
      }

      here = crowding(design, Spot { x, y })
      if here < least { (best, least) = (Spot { x, y }, here) }
    }
  }

  best
}

// How bad a place is: the most that a card here would overlap another. Overlap can't choose among
// the places that have none, so there it's the space to the nearest card, made negative, since
// arrows need room too.
fn crowding(design: Design, spot: Spot) -> Int {
  claim every area: Size { (result <= area) == overlaps_at_most(design, spot, area) }

  var most = -board_width
  for _, mood in design.moods {
    space =
      max((mood.spot.x - spot.x).abs() - card_width, (mood.spot.y - spot.y).abs() - card_height)
    most = max(most, if space < 0 { overlap(mood.spot, spot) } else { -space })
  }

  most
}

// The area that two cards have in common.
fn overlap(a: Spot, b: Spot) -> Int {
  max(0, card_width - (a.x - b.x).abs()) * max(0, card_height - (a.y - b.y).abs())
}

// The rest is only for the claims, and never runs.

// Whether a card may be put here.
spec fn is_place(spot: Spot) -> Bool {
  side_margin <= spot.x <= board_width - side_margin
    and top_margin <= spot.y <= board_height - bottom_margin
}

spec fn overlaps_at_most(design: Design, spot: Spot, area: Int) -> Bool {
  every _, mood in design.moods { overlap(mood.spot, spot) <= area }
}

// Nine cards fit side by side, three by three, and no other card can be mostly under two of them.
// There are eight moods at most, so one of the nine hides none.
proof fn some_place_hides_no_card(design: Design) {
  claim any spot: Spot {
    is_place(spot) and overlaps_at_most(design, spot, card_width * card_height / 2)
  }

  prove any index in 0..9 {
    every id in 0..max_moods {
      if design.moods.get(id) is some(mood) { not is_centered_on(mood.spot, one_of_nine(index)) }
    }
  }
}

spec fn one_of_nine(index: Int) -> Spot {
  require 0 <= index < 9

  Spot { x: side_margin + index % 3 * card_width, y: top_margin + index / 3 * card_height }
}

// Whether one card's center is on the other card.
spec fn is_centered_on(a: Spot, b: Spot) -> Bool {
  2 * (a.x - b.x).abs() < card_width and 2 * (a.y - b.y).abs() < card_height
}
