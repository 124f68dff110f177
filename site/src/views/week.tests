import test_tabs { BrowserTab, css, open_tab, wait }
import ../helpers/saves { hear_days, install_stock_week }
import ../helpers/screen {
  name_field, open_day, slow_turns_shown, teach_sorrow, tick_shown, time_slider, week_shown,
}
import ../stories/visitors { first_seed, visitors_on }

with test_tabs

// The day, the visitor, the tick and the selected mood, once the story has had time to move on.
fn whereabouts(tab: BrowserTab) -> List<Text> {
  wait(1s)
  tab.texts(css(".brief b, .queue [aria-selected=true] .who"))
    + [tab.value(time_slider), tab.value(name_field)]
}

fn at_horaces_fifth_glance(mood: Str) -> List<Text> {
  glance = visitors_on(:friday, first_seed)[0].script.lines[4].glance
  ["Friday: The complaints desk.", "Horace", "{glance}", mood]
}

test "a visitor is waiting until their story has been heard to its very end" {
  tab = open_tab("/")
  names = workdays.flat_map(day => visitors_on(day, first_seed).map(visitor => visitor.name))
  waiting = names.map(name => "{name} waiting")
  expect waiting.size == 18 and week_shown(tab) == waiting
  expect slow_turns_shown(tab).is_empty() and tab.is_visible("None yet. Hear a story to its end.")

  tab.click("Play")
  wait(19s)
  expect tab.count(css(".moment")) == 3 and week_shown(tab) == waiting
  tab.type(time_slider, "560")
  expect tab.count(css(".moment")) == 4 and week_shown(tab) == waiting

  tab.click("Skip to the end")
  expect week_shown(tab) == [Text("Noor T T H H")] + waiting[1..]
}

test "the marks follow the design, even during a drag" {
  tab = open_tab("/")
  hear_days(tab, [:monday])
  teach_sorrow(tab)
  expect week_shown(tab)[..3] == ["Noor T T N T", "Bea T T N T", "Lev T N T N"]

  // With its middle brow right down, Delighted no longer looks it.
  tab.point_at(css(".poser svg"), 0.0, -96.0)
  tab.pointer_down()
  tab.point_at(css(".poser svg"), 0.0, 0.0)
  expect week_shown(tab)[0].starts_with("Noor P P")
  tab.press("escape")
  expect week_shown(tab)[0] == "Noor T T N T"
}

test "a mark leads to its glance, paused, from any day, and selects the robot's mood there" {
  set_time_limit(120s)
  tab = open_tab("/")
  install_stock_week(tab)
  expect tab.count(css(".week .mark")) == 116
  for day in [Day.monday, :friday, :sunday] {
    open_day(tab, day)
    tab.click("Mood Sorry")
    tab.click("Play")
    tab.click("Horace on Friday, sentence 5: Hurt")
    expect whereabouts(tab) == at_horaces_fifth_glance("Delighted")
    expect tab.texts(css(".week .mark[aria-current=true]")) == ["H"]
  }
}

test "Tab goes from story to story, the arrows go along one, and Enter chooses a mark" {
  tab = open_tab("/")
  install_stock_week(tab)
  tab.focus(css("#mark-thursday-2-0"))
  for key in ["tab", "left", "end", "left", "right", "right", "enter"] { tab.press(key) }
  expect whereabouts(tab) == at_horaces_fifth_glance("Delighted")
  expect tab.is_focused("Horace on Friday, sentence 5: Hurt")
}

test "new visitors from another tab still rewind a story that a mark led to" {
  (tab, other) = (open_tab("/"), open_tab("/"))
  install_stock_week(tab)
  tab.click("Horace on Friday, sentence 5: Hurt")
  open_day(other, :friday)
  other.click("New visitors")
  expect tick_shown(tab) == 0 and tab.count(css(".moment")) == 0
  expect week_shown(tab)[12..15].all(caller => caller.ends_with(" waiting"))
}

test "the stock robot's twelve slow turns go by their cost, and then by their first glance" {
  tab = open_tab("/")
  install_stock_week(tab)
  turns = slow_turns_shown(tab)
  expect turns.size == 12
    and turns[..3] == [
      "Outraged to Delighted: 6 glances, 24 points lost",
      "Concerned to Sorry: 9 glances, 9 points lost",
      "Delighted to Sorry: 8 glances, 8 points lost",
    ]
  expect turns.filter(turn => turn.ends_with(" 3 points lost")).map(turn => Text(turn.cut(':').0))
    == ["Listening to Delighted", "Mending to Amused"]
  expect turns.filter(turn => turn.ends_with(" 2 points lost"))[2..] == [
    "Amused to Sorry: 2 glances, 2 points lost",
    "Mending to Delighted: 1 glance, 2 points lost",
    "Mending to Outraged: 2 glances, 2 points lost",
  ]
}

test "a slow turn leads to its first glance, and selects the mood that was left" {
  tab = open_tab("/")
  install_stock_week(tab)
  row = "Outraged to Delighted: 6 glances, 24 points lost"
  if each(false, true) { tab.press_in(row, "enter") } else { tab.click(row) }
  expect whereabouts(tab) == at_horaces_fifth_glance("Outraged")
  expect tab.texts(css(".moment.current .advice")) == [
    "“Delighted” was the right mood, but the brows were 2.1 seconds late, coming from “Outraged”.",
  ]

  tab.click("Horace on Friday, sentence 5: Hurt")
  expect whereabouts(tab) == at_horaces_fifth_glance("Delighted")
}

test "moods that share a name have slow turns of their own" {
  tab = open_tab("/")
  install_stock_week(tab)
  before = slow_turns_shown(tab)
  tab.click("Mood Concerned")
  tab.type(name_field, "Delighted")
  expect slow_turns_shown(tab) == before.map(turn => turn.replace("Concerned", "Delighted"))
}

test "a story's slow turns don't count until it has been heard out" {
  tab = open_tab("/")
  teach_sorrow(tab)
  tab.type(time_slider, "560")
  expect tab.count(css(".advice")) == 1 and slow_turns_shown(tab).is_empty()
  tab.click("Skip to the end")
  expect slow_turns_shown(tab) == ["Delighted to Sorry: 1 glance, 1 point lost"]
}

test "there are no slow turns until the brows are late, and none again once they're in time" {
  none_lost = "None. No glance was lost to late brows."
  tab = open_tab("/")
  tab.click("Skip to the end")
  expect tab.is_visible(none_lost)

  teach_sorrow(tab)
  expect tab.texts(css(".standing"))[0] == "87%" and not tab.is_visible(none_lost)
  expect tab.is_visible("Noor leaves feeling a little better.")

  tab.click("Mood Sorry")
  expect tab.is_checked("Mirror")
  for _ in 0..2 { tab.press_in("The left brow's right end", "pageup") }
  expect tab.texts(css(".verdict")) == ["Touched", "Touched", "Touched", "Touched"]
  expect tab.is_visible("Noor leaves feeling understood.") and tab.is_visible(none_lost)
}
