import test_tabs { BrowserTab, css, open_tab, wait }
import ../helpers/screen { chest, heights_shown, open_day, story_field, tick_shown, time_slider }

with test_tabs

// All that shows of the visitor's verdict: their nod, their remark and its color.
fn reaction(tab: BrowserTab) -> Text {
  nod = tab.attribute(css(".scene .nod"), "data-verdict") else "still"
  remark = tab.texts(css(".remark")).first() else return nod
  "{nod}, {tab.attribute(css(".remark"), "data-verdict") else "plain"}: {remark}"
}

// Noor's sentences begin at ticks 1, 135, 266 and 429, and she looks up at 94, 225, 388 and 521.
table noors_reaction(tick: Int) -> Str {
  94..=134  => "touched, touched: I knew you'd be pleased!"
  225..=265 => "touched, touched: All three! For me!"
  388..=428 => "hurt, hurt: You're beaming. At this."
  521..=561 => "hurt, hurt: Why do you look so pleased?"
  else      => "still"
}

test "at every tick, a verdict shows only from the glance until the next sentence" {
  set_time_limit(120s)
  tab = open_tab("/")
  tab.click("Play")
  for tick in 0..=561 {
    expect (tick_shown(tab), reaction(tab)) == (tick, Text(noors_reaction(tick)))
    wait(40ms)
  }
}

fn eyebrows_at(tab: BrowserTab, tick: Int) -> Text? {
  tab.type(time_slider, "{tick}")
  tab.attribute(css(".scene .person .line.thick:not(:last-child)"), "d")
}

test "the visitor's face shows their own feeling until they look up, and only then the hurt" {
  (level, raised) = ("M -35 -13 h 16 M 3 -13 h 16", "M -35 -16 q 8 -8 16 -2 M 3 -18 q 8 -6 16 2")
  (sad, scowling) = ("M -36 -10 l 16 -9 M 3 -19 l 16 9", "M -36 -19 l 17 9 M 2 -10 l 17 -9")
  tab = open_tab("/")
  for (tick, eyebrows) in [
    (0, level),
    (1, raised),
    (265, raised),
    (266, sad),
    (387, sad),
    (388, scowling),
    (429, sad),
  ] {
    expect eyebrows_at(tab, tick) == eyebrows
  }
}

test "a word appears at the tick when the robot hears it" {
  tab = open_tab("/")
  tab.type(time_slider, "11")
  expect tab.texts(css(".word:not(.unsaid)")).is_empty()
  expect chest(tab) == "Listening"
  tab.type(time_slider, "12")
  expect tab.texts(css(".word:not(.unsaid)")) == ["Wonderful"]
  expect chest(tab) == "Delighted"
}

test "the stage's label is for the face that's showing, and its lamp is for the mood" {
  tab = open_tab("/")
  for (tick, look) in [(30, "attentive"), (31, "faintly delighted"), (71, "delighted")] {
    tab.type(time_slider, "{tick}")
    expect tab.attribute(css(".scene > svg"), "aria-label") == "The robot looks {look}"
    expect tab.attribute(css(".robot"), "data-tone") == "delighted"
  }
}

test "the visitor's mouth moves only while they're saying something" {
  tab = open_tab("/")
  open_day(tab, :sunday)
  tab.type(story_field, "Won\n...")
  tab.click("Play")

  // They look up at tick 21, and the pause lasts from 62 to 92.
  for (ticks, is_talking) in [(20, true), (1, false), (50, false)] {
    wait(40ms * ticks)
    expect (tab.count(css(".talking")) == 1) == is_talking
  }
}

const held_up = "Waiting for the brows to catch up with your edit…"

test "a visitor waits in silence for brows that are catching up, and judges them when they have" {
  tab = open_tab("/")
  tab.type(time_slider, "90")
  tab.click("Play")
  tab.click("Pose as attentive")
  expect heights_shown(tab) == [79, 79, 79, 79, 79, 79] and not tab.is_visible(held_up)

  // Noor would have looked up at tick 94.
  wait(40ms * 30)
  expect heights_shown(tab) == [49, 49, 49, 49, 49, 49] and tick_shown(tab) == 93
  expect tab.is_visible(held_up) and tab.count(css(".talking")) == 0 and reaction(tab) == "still"

  tab.click("Pause")
  wait(5s)
  expect heights_shown(tab) == [49, 49, 49, 49, 49, 49] and not tab.is_visible(held_up)

  tab.click("Play")
  wait(40ms * 48)
  expect heights_shown(tab) == [1, 1, 1, 1, 1, 1] and tab.count(css(".moment")) == 0
  wait(40ms)
  expect heights_shown(tab) == [0, 0, 0, 0, 0, 0] and tick_shown(tab) == 94
  expect reaction(tab) == "puzzled, puzzled: Is this thing on?" and not tab.is_visible(held_up)
}

test "an edit changes the replay's verdict, but not a remark on a face that was really seen" {
  tab = open_tab("/")
  tab.type(time_slider, "100")
  tab.click("Play")
  tab.click("Pose as attentive")
  wait(1s)
  expect reaction(tab) == noors_reaction(125) and tab.texts(css(".verdict")) == ["Puzzled"]

  // Scrubbing shows what would have happened.
  tab.type(time_slider, "126")
  expect reaction(tab) == "puzzled, puzzled: Is this thing on?"
  expect heights_shown(tab) == [0, 0, 0, 0, 0, 0]
}
