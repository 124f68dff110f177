fn all_at(height: face.Height) -> Face {
  Face { left: brow(height, height), middle: brow(height, height), right: brow(height, height) }
}

test "each stock pose is read as its own expression, and convincingly" {
  expression = each(Expression.all)
  expect read_face(expression.stock_pose()).label() == expression.name
}

test "rising brows look attentive, then faintly delighted, then delighted" {
  expect read_face(all_at(19)).label() == "attentive"
  expect read_face(all_at(20)).label() == "faintly delighted"
  expect read_face(all_at(59)).label() == "faintly delighted"
  expect read_face(all_at(60)).label() == "delighted"
}

test "delight takes all three eyebrows" {
  expect read_face(Face { ..all_at(80), middle: Brow {} }).label() == "attentive"
}

test "the strongest expression wins, and the first wins a tie" {
  roof = Face { left: brow(-40, 40), right: brow(40, -40) }
  expect read_face(Face { ..roof, middle: brow(40, 40) }).label() == "faintly sorry"
  expect read_face(Face { ..roof, middle: brow(41, 41) }).label() == "faintly concerned"
}

test "a face means the same in a mirror" (shown: Face) {
  mirrored = Face {
    left: brow(shown.right.right, shown.right.left),
    middle: brow(shown.middle.right, shown.middle.left),
    right: brow(shown.left.right, shown.left.left),
  }

  expect read_face(mirrored) == read_face(shown)
}
