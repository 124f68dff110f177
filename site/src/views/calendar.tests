import test_tabs { css, open_tab }
import ../helpers/saves { hear_days }
import ../helpers/screen { open_day, teach_sorrow }

test "the next goal says what's holding a day back" {
  expect next_goal(Report { sympathy: 40, stars: 0, hurts: 2 }, 0) == "The next star is at 50%."
  expect next_goal(Report { sympathy: 80, stars: 1, hurts: 1 }, 1)
    == "For another star, hurt nobody."
  expect next_goal(Report { sympathy: 60, stars: 1, hurts: 0 }, 1) == "The next star is at 70%."
}

test "a perfect week takes all eighteen stars" {
  best = Report { sympathy: 95, stars: 3, hurts: 0 }
  expect next_goal(best, 17) == "Full marks. Keep them all week!"
  expect next_goal(best, 18) == "A perfect week. It really seems to care."
}

test "a one-star day that's short of 70% and has hurt someone asks for both" with test_tabs {
  tab = open_tab("/")
  teach_sorrow(tab)
  hear_days(tab, [:monday, :wednesday])
  for (day, earned, rating) in [
    (Day.wednesday, "1 star", "67% sympathy For another star, reach 70% and hurt nobody."),
    (Day.monday, "2 stars", "83% sympathy The next star is at 90%."),
  ] {
    open_day(tab, day)
    expect tab.name_of(css(".report .stars")) == earned
    expect tab.texts(css(".report p > *")).join(" ") == rating
  }
}

// The rule for stars, as How to play gives it.
fn stars_at(percent: Int, is_anyone_hurt: Bool) -> Stars {
  if percent < 50 { return 0 }
  if percent < 70 or is_anyone_hurt { return 1 }
  if percent < 90 { 2 } else { 3 }
}

test "doing just what the next goal says earns another star, and takes all that it says" {
  for sympathy in 0..=100 {
    for hurts in 0..=2 {
      stars = stars_at(sympathy, hurts > 0)
      if stars == 3 { continue }
      goal = next_goal(Report { sympathy, stars, hurts }, stars)
      mark = goal.words().list().filter_map(word => word.cut('%').0.to_int()).first()
      (percent, is_anyone_hurt) =
        (mark else sympathy, hurts > 0 and not goal.contains("hurt nobody"))
      expect stars_at(percent, is_anyone_hurt) > stars
      expect mark is none or stars_at(percent - 1, is_anyone_hurt) == stars and percent > sympathy
      expect not goal.contains("hurt nobody") or stars_at(percent, hurts > 0) == stars
    }
  }
}
