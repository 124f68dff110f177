// A turn is a change of mood. This finds those that the brows are too slow for, and what each
// costs.
import ./design { MoodId }
import ./feeling { Verdict }
import ./marks { Mark }

// `first` is the index of its earliest glance among the marks.
pub data SlowTurn { from: MoodId, to: MoodId, glances: Size, points_lost: Int, first: Size }

spec fn belongs_to(turn: SlowTurn, mark: Mark) -> Bool {
  mark.late_from == turn.from and mark.mood == turn.to
}

spec fn is_tally_of(turn: SlowTurn, marks: [Mark]) -> Bool {
  own = marks.filter(mark => belongs_to(turn, mark))
  turn.glances == own.size
    and turn.points_lost == own.sum(mark => 2 - mark.verdict.points)
    and marks.find_where(mark => belongs_to(turn, mark)) == turn.first
}

// The marks are in the order of the week.
pub fn slow_turns_in(marks: [Mark]) -> List<SlowTurn> {
  claim every turn in result { is_tally_of(turn, marks) }
  claim every mark in marks {
    mark.late_from is none or any turn in result { belongs_to(turn, mark) }
  }

  // The costliest comes first, and then the earliest. So none is listed twice.
  claim every later in 0..result.size {
    every earlier in 0..later {
      (-result[earlier].points_lost, result[earlier].first)
        < (-result[later].points_lost, result[later].first)
    }
  }

  var turns = List<SlowTurn>()
  for first, mark in marks {
    invariant every turn in turns { turn.first < first and is_tally_of(turn, marks) }
    invariant every seen in marks[..first] {
      seen.late_from is none or any turn in turns { belongs_to(turn, seen) }
    }

    invariant every later in 0..turns.size {
      every earlier in 0..later { turns[earlier].first < turns[later].first }
    }

    (from, to) = (mark.late_from else continue, mark.mood)
    if turns.any(turn => turn.from == from and turn.to == to) { continue }
    own = marks.filter(other => other.late_from == from and other.mood == to)
    points_lost = own.sum(other => Verdict.touched.points - other.verdict.points)
    turns.push(SlowTurn { from, to, glances: own.size, points_lost, first })
  }

  turns.sort_by(turn => (-turn.points_lost, turn.first))
  turns
}
