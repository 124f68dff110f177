test "a mirrored change moves the opposite end of the opposite brow" {
  outer = Motor { place: :left, end: :left }
  expect raised(Face {}, [outer], 30, false) == Face { left: Brow { left: 30 } }
  expect raised(Face {}, [outer], 30, true)
    == Face { left: Brow { left: 30 }, right: Brow { right: 30 } }
}

test "a whole brow keeps its slope, however far it's pushed" (
  pose: Face,
  place: Place,
  steps: i16,
) {
  (before, after) = (pose.brow(place), raised(pose, motors_of(place), steps, false).brow(place))
  expect after.right - after.left == before.right - before.left
  expect after.left - before.left == steps or max(after.left.abs(), after.right.abs()) == reach
}

test "with Mirror, a symmetrical pose stays so, and goes as far as it would without" (
  side: Brow,
  middle: Height,
  motor: Motor,
  steps: i16,
) {
  pose = Face {
    left: side,
    middle: Brow { left: middle, right: middle },
    right: Brow { left: side.right, right: side.left },
  }

  held = each<List<Motor>>([motor], motors_of(motor.place))
  after = raised(pose, held, steps, true)
  expect after.right == Brow { left: after.left.right, right: after.left.left }
  expect after.middle.left == after.middle.right
  expect height_of(after, motor) == height_of(raised(pose, held, steps, false), motor)
}
