import ./marks { Position }

fn mark(verdict: Verdict, late_from: MoodId?, mood: MoodId) -> Mark {
  Mark { at: Position { day: :monday, visitor_index: 0, line: 0 }, verdict, mood, late_from }
}

test "turns are told apart by both moods and their direction, and a tie goes to the earlier" {
  marks = [
    mark(:hurt, none, 1), mark(:close, 2, 1), mark(:puzzled, 0, 1), mark(:close, 2, 1),
    mark(:hurt, 1, 2), mark(:close, 2, 0),
  ]

  expect slow_turns_in(marks) == [
    SlowTurn { from: 1, to: 2, glances: 1, points_lost: 4, first: 4 },
    SlowTurn { from: 2, to: 1, glances: 2, points_lost: 2, first: 1 },
    SlowTurn { from: 0, to: 1, glances: 1, points_lost: 2, first: 2 },
    SlowTurn { from: 2, to: 0, glances: 1, points_lost: 1, first: 5 },
  ]
}
