test "a mirrored change moves the opposite end of the opposite brow" {
  outer = Motor { place: :left, end: :left }
  expect raised(Face {}, [outer], 30, false) == Face { left: Brow { left: 30 } }
  expect raised(Face {}, [outer], 30, true)
    == Face { left: Brow { left: 30 }, right: Brow { right: 30 } }
}

test "a whole brow keeps its slope, however far it's pushed" (
  pose: Face,
  place: Place,
  steps: i16,
) {
  (before, after) = (pose.brow(place), raised(pose, motors_of(place), steps, false).brow(place))
  expect after.right - after.left == before.right - before.left
  expect after.left - before.left == steps or max(after.left.abs(), after.right.abs()) == reach
}
