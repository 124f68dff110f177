import ../helpers/robots { all_at, face_of }

test "each stock pose is read as its own expression, and convincingly" {
  expression = each(Expression.all)
  expect read_face(expression.stock_pose()).label() == expression.name
}

test "rising brows look attentive, then faintly delighted, then delighted" {
  expect read_face(all_at(19)).label() == "attentive"
  expect read_face(all_at(20)).label() == "faintly delighted"
  expect read_face(all_at(59)).label() == "faintly delighted"
  expect read_face(all_at(60)).label() == "delighted"
}

test "delight takes all three eyebrows" {
  expect read_face(Face { ..all_at(80), middle: Brow {} }).label() == "attentive"
}

test "the strongest expression wins, and the first wins a tie" {
  roof = Face { left: brow(-40, 40), right: brow(40, -40) }
  expect read_face(Face { ..roof, middle: brow(40, 40) }).label() == "faintly sorry"
  expect read_face(Face { ..roof, middle: brow(41, 41) }).label() == "faintly concerned"
}

// How delighted, sorry, concerned, amused and outraged a face is, given its heights from the left.
fn strengths(heights: [face.Height]) -> Text {
  shown = face_of(heights)
  Expression.all[1..].map(expression => "{strength_of(expression, shown)}").join(" ")
}

test "delight goes by the lowest brow, and concern by the gap to the next highest" {
  expect strengths([30, 30, 90, 90, 70, 70]) == "30 0 20 20 0"
  expect strengths([80, 80, 10, 10, 50, 50]) == "10 0 0 15 0"
}

test "sorrow and outrage go by the gentler of the two slopes" {
  expect strengths([-70, 70, 0, 0, 30, -30]) == "0 30 0 0 0"
  expect strengths([70, -70, 0, 0, -30, 30]) == "0 0 0 0 30"
  expect strengths([-70, 70, 0, 0, -70, 70]) == "0 0 0 0 0"
}

test "amusement adds a tipped middle brow to uneven sides, up to 100" {
  expect strengths([0, 0, 25, -25, 0, 0]) == "0 0 0 25 0"
  expect strengths([-40, -40, 25, -25, 40, 40]) == "0 0 0 65 0"
  expect strengths([100, 100, -100, 100, -100, -100]) == "0 0 0 100 0"
}

test "every expression convinces at 60, and not before" {
  expression = each(Expression.all[1..])
  expect Reading { expression, strength: 59 }.is_faint()
  expect not Reading { expression, strength: 60 }.is_faint()
}

test "a face means the same in a mirror" (shown: Face) {
  mirrored = Face {
    left: brow(shown.right.right, shown.right.left),
    middle: brow(shown.middle.right, shown.middle.left),
    right: brow(shown.left.right, shown.left.left),
  }

  expect read_face(mirrored) == read_face(shown)
}
