import test_tabs { BoundingBox, css, open_tab }
import ../helpers/robots { moods_at }
import ../helpers/saves { install, saved_design }
import ../helpers/screen { teach_sorrow }
import ./design { Mood }
import ./face { Face }
import ./starter { starter_design }

test "new moods don't land on each other" {
  var design = starter_design()
  for _ in 0..6 {
    spot = free_spot(design)
    expect design.moods.all(
      (_, mood) => max((mood.spot.x - spot.x).abs(), (mood.spot.y - spot.y).abs()) > 104
    )
    _ = design.add(Mood { name: "New", pose: Face {}, spot })
  }
}

test overlap {
  Spot { x: 300, y: 200 }, Spot { x: 300, y: 200 } => 9360
  Spot { x: 300, y: 200 }, Spot { x: 248, y: 210 } => 4160
  Spot { x: 300, y: 200 }, Spot { x: 403, y: 111 } => 1
  Spot { x: 300, y: 200 }, Spot { x: 404, y: 200 } => 0
  Spot { x: 300, y: 200 }, Spot { x: 100, y: 400 } => 0
}

test "a spot is well clear of a card at more than 104, across or down" {
  design = moods_at([(300, 200)])
  for (x, y, is_clear) in [(404, 304, false), (196, 96, false), (405, 200, true), (300, 95, true)] {
    expect is_well_clear(design, Spot { x, y }) == is_clear
  }
}

test "with Listening moved down a little, the eighth mood still hides no other" with test_tabs {
  set_time_limit(120s)
  tab = open_tab("/")
  teach_sorrow(tab)
  tab.click("Mood Listening")
  for _ in 0..4 { tab.press("down") }
  for _ in 0..5 { tab.click("Add a mood") }
  tab.click("Pose as outraged")

  cards = tab.bounding_boxes(css(".mood-card"))
  expect cards.size == 8
  for i, card in cards { expect cards[..i].all(other => not other.overlaps(card)) }
  expect ["Listening", "Delighted", "Sorry"].map(name => tab.attribute("Mood {name}", "transform"))
    == ["translate(130 250)", "translate(390 120)", "translate(660 210)"]
}

test "a new card takes the board's last gap, or with none covers less than half of any other"
    with test_tabs {
  set_time_limit(120s)

  // In the first, a card just fits between the top row's last two. The second has no gap.
  (third_x, has_gap) = each((608, true), (607, false))
  spots = [(193, 140), (400, 140), (third_x, 140), (193, 310), (400, 310), (607, 310)]
  tab = open_tab("/")
  install(tab, moods_at(spots))
  before = tab.bounding_boxes(css(".mood-card"))
  tab.click("Add a mood")
  cards = tab.bounding_boxes(css(".mood-card"))
  added = cards[6]
  most = before.map(card => shared_area(card, added)).max() else panic("there are no cards")
  expect most <= added.width * added.height / 2.0
  expect (tab.attribute("Mood New mood", "transform") == "translate(504 66)") == has_gap
  expect saved_design(tab).moods.values()[..6].map(mood => (mood.spot.x, mood.spot.y)) == spots
}

fn shared_area(a: BoundingBox, b: BoundingBox) -> F64 {
  across = min(a.x + a.width, b.x + b.width) - max(a.x, b.x)
  down = min(a.y + a.height, b.y + b.height) - max(a.y, b.y)
  max(0.0, across) * max(0.0, down)
}
