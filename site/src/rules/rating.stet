// Adds up the visitors' verdicts.
import ./feeling { Verdict }

// The sympathy that it takes to earn one, two and three stars.
pub const star_marks = [50, 70, 90]

pub type Percent = Int where 0 <= it <= 100
pub type Stars = Int where 0 <= it <= 3

// The points that were earned, out of those that could have been, rounded down.
pub fn sympathy(verdicts: [Verdict]) -> Percent {
  claim (result == 100) == (verdicts.size > 0 and verdicts.all(verdict => verdict == :touched))

  if verdicts.is_empty() { return 0 }
  points = verdicts.sum(verdict => verdict.points)
  max(0, points) * 100 / (verdicts.size * Verdict.touched.points)
}

pub fn stars(verdicts: [Verdict]) -> Stars {
  // However well the rest went, a robot that has hurt someone gets one star at most.
  claim if verdicts.has(:hurt) { result <= 1 }
  claim if not verdicts.has(:hurt) {
    result == star_marks.count(mark => sympathy(verdicts) >= mark)
  }

  percent = sympathy(verdicts)
  earned = star_marks.count(mark => percent >= mark)
  if verdicts.has(:hurt) { min(earned, 1) } else { earned }
}
