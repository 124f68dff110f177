test "each motor moves one step toward its own target, or stops on it" {
  pose = Face { left: Brow { left: 50, right: -50 }, middle: Brow { left: 1, right: 0 } }
  expect Face {}.step_toward(pose)
    == Face { left: Brow { left: 1, right: -1 }, middle: Brow { left: 1, right: 0 } }
}

test "a full sweep takes eight seconds" {
  low = Face { right: Brow { left: 0, right: -100 } }
  high = Face { right: Brow { left: 0, right: 100 } }
  expect low.ticks_to(high) == 8 * ticks_per_second
}

test "a face arrives at its pose on time, and not before" (start: Face, pose: Face) {
  var face = start
  for _ in 0..start.ticks_to(pose) {
    expect face != pose
    face = face.step_toward(pose)
  }

  expect face == pose
}
