import test_tabs { css, open_tab }
import ../helpers { hear_days, open_day, teach_sorrow }

test "the next goal says what's holding a day back" {
  expect next_goal(Report { sympathy: 40, stars: 0, hurts: 2 }, 0) == "The next star is at 50%."
  expect next_goal(Report { sympathy: 80, stars: 1, hurts: 1 }, 1)
    == "For another star, hurt nobody."
  expect next_goal(Report { sympathy: 60, stars: 1, hurts: 0 }, 1) == "The next star is at 70%."
}

test "a perfect week takes all eighteen stars" {
  best = Report { sympathy: 95, stars: 3, hurts: 0 }
  expect next_goal(best, 17) == "Full marks. Keep them all week!"
  expect next_goal(best, 18) == "A perfect week. It really seems to care."
}

test "a one-star day that's short of 70% and has hurt someone asks for both" with test_tabs {
  tab = open_tab("/")
  teach_sorrow(tab)
  hear_days(tab, [:monday, :wednesday])
  for (day, earned, rating) in [
    (Day.wednesday, "1 star", "67% sympathy For another star, reach 70% and hurt nobody."),
    (Day.monday, "2 stars", "83% sympathy The next star is at 90%."),
  ] {
    open_day(tab, day)
    expect tab.name_of(css(".report .stars")) == earned
    expect tab.texts(css(".report p > *")).join(" ") == rating
  }
}
