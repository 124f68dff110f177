// Adds up the visitors' verdicts.
import ./design { Design }
import ./feeling { Verdict }
import ./script { Script }
import ./visit { Visit }

// The sympathy that it takes to earn one, two and three stars.
pub const star_marks = [50, 70, 90]

pub type Percent = Int where 0 <= it <= 100
pub type Stars = Int where 0 <= it <= 3

spec fn score(verdicts: [Verdict]) -> Int {
  2 * verdicts.count_of(:touched) + verdicts.count_of(:close) - 2 * verdicts.count_of(:hurt)
}

// The points that were earned, out of those that could have been, rounded down.
pub fn sympathy(verdicts: [Verdict]) -> Percent {
  claim (result == 100) == (verdicts.size > 0 and verdicts.all(verdict => verdict == :touched))
  claim result
    == if verdicts.is_empty() { 0 } else { max(0, score(verdicts)) * 100 / (verdicts.size * 2) }

  if verdicts.is_empty() { return 0 }
  points = verdicts.sum(verdict => verdict.points)
  prove points == score(verdicts)
  max(0, points) * 100 / (verdicts.size * Verdict.touched.points)
}

pub fn stars(verdicts: [Verdict]) -> Stars {
  // However well the rest went, a robot that has hurt someone gets one star at most.
  claim if verdicts.has(:hurt) {
    result == if sympathy(verdicts) >= star_marks[0] { 1 } else { 0 }
  }

  claim if not verdicts.has(:hurt) {
    result == star_marks.count(mark => sympathy(verdicts) >= mark)
  }

  percent = sympathy(verdicts)
  earned = star_marks.count(mark => percent >= mark)
  if verdicts.has(:hurt) { min(earned, 1) } else { earned }
}

pub data Report { sympathy: Percent, stars: Stars, hurts: Size }

// How a design does with a day's stories. Every glance in every one of them counts.
pub fn rate(design: Design, scripts: [Script]) -> Report {
  spec judged = scripts.flat_map(script => Visit(design, script).verdicts())
  claim result.sympathy == sympathy(judged) and result.stars == stars(judged)
  claim result.hurts == judged.count_of(:hurt)

  // The others can't make up for one visitor who was hurt, even once.
  claim every script in scripts {
    if Visit(design, script).verdicts().has(:hurt) { result.stars <= 1 }
  }

  verdicts = scripts.flat_map(script => Visit(design, script).verdicts())
  Report {
    sympathy: sympathy(verdicts),
    stars: stars(verdicts),
    hurts: verdicts.count(it => it == :hurt),
  }
}
