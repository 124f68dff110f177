test "the next goal says what's holding a day back" {
  expect next_goal(Report { sympathy: 40, stars: 0, hurts: 2 }, 0) == "The next star is at 50%."
  expect next_goal(Report { sympathy: 80, stars: 1, hurts: 1 }, 1)
    == "For another star, hurt nobody."
  expect next_goal(Report { sympathy: 60, stars: 1, hurts: 0 }, 1) == "The next star is at 70%."
}

test "a perfect week takes all eighteen stars" {
  best = Report { sympathy: 95, stars: 3, hurts: 0 }
  expect next_goal(best, 17) == "Full marks. Keep them all week!"
  expect next_goal(best, 18) == "A perfect week. It really seems to care."
}
