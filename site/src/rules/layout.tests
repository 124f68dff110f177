import ./design
import ./starter { starter_design }

test "an arrow starts and ends just outside its cards, and the one coming back bends the other way" {
  (west, east) = (Point { x: 100.0, y: 200.0 }, Point { x: 560.0, y: 200.0 })
  there = curve_between(west, east)
  expect (there.from.x.round(), there.to.x.round()) == (157.0, 503.0)
  expect there.control == Point { x: 330.0, y: 154.0 }
  expect curve_between(east, west).control == Point { x: 330.0, y: 246.0 }
}

test "an arrow can be drawn between any two spots, even the same one" (a: Spot, b: Spot) {
  for to in [a, b] {
    curve = curve_between(point_at(a), point_at(to))
    middle = curve.beside_middle(13.0)
    expect [middle.x, middle.y, curve.final_degrees()].all(number => number.is_finite())
  }
}

test "a point is over a mood as far as the edge of its card" {
  expect mood_under(starter_design(), Point { x: 182.0, y: 255.0 }) == 0
  expect mood_under(starter_design(), Point { x: 183.0, y: 210.0 }) is none
}
