import test_tabs { BrowserTab, css, open_tab }
import ../helpers/saves { hear_days, install_stock_week }
import ../helpers/screen {
  agree, ask_to_remove, heights_shown, open_day, reset, slow_turns_shown, story_field,
  summary_shown, teach_sorrow, time_slider, week_shown,
}

with test_tabs

fn flagged(tab: BrowserTab, flag: Str) -> Int { tab.count(css(".mark [data-flag={flag}]")) }

fn open_taught_against_starter() -> BrowserTab {
  tab = open_tab("/")
  hear_days(tab, [:monday])
  tab.click("Pin this robot")
  teach_sorrow(tab)
  tab
}

fn expect_taught_against_starter(tab: BrowserTab) {
  expect week_shown(tab)[..3] == ["Noor T T N T", "Bea T T N T", "Lev T N T N"]
  expect summary_shown(tab) == "5 better, 0 worse. Stars: 0 pinned, 2 now."
  expect (flagged(tab, "better"), flagged(tab, "worse")) == (5, 0)
  expect slow_turns_shown(tab) == [
    "Delighted to Sorry: 3 glances, 3 points lost",
    "Listening to Delighted: 1 glance, 1 point lost",
  ]
}

test "teaching the starter sorrow makes five glances better, and the replay shows the old face" {
  tab = open_taught_against_starter()
  expect_taught_against_starter(tab)
  expect tab.count(css(".moment:nth-child(-n + 2) .pinned")) == 0
  expect tab.texts(css(".moment:nth-child(3) .pinned"))
    == ["The pinned robot looked delighted: Hurt"]
  expect heights_shown(tab, picture: ".moment:nth-child(3) .pinned") == [80, 100, 100, 100, 100, 80]
}

test "Sunday is compared only in the replay, and a crowd counts only while it's there" {
  tab = open_taught_against_starter()
  open_day(tab, :sunday)
  tab.type(
    story_field,
    "We won the cup at last.\nMy dog died, very peacefully, halfway through a strawberry.",
  )

  expect tab.texts(css(".moment:nth-child(2) :is(.verdict, .pinned b)")) == ["Nearly", "Hurt"]
  expect_taught_against_starter(tab)

  open_day(tab, :monday)
  tab.click("New visitors")
  expect tab.count(css(".week .mark")) == 0 and slow_turns_shown(tab).is_empty()
  expect summary_shown(tab) == "0 better, 0 worse. Stars: 0 pinned, 0 now."

  tab.click("Previous visitors")
  expect_taught_against_starter(tab)
  tab.reload()
  expect_taught_against_starter(tab)
}

test "a story that's heard after the pin is compared too, but only once it has ended" {
  tab = open_tab("/")
  tab.click("Pin this robot")
  teach_sorrow(tab)
  tab.type(time_slider, "450")
  expect tab.count(css(".moment")) == 3 and tab.count(css(".pinned")) == 1
  expect summary_shown(tab) == "0 better, 0 worse. Stars: 0 pinned, 0 now."
  tab.click("Skip to the end")
  expect summary_shown(tab) == "2 better, 0 worse. Stars: 0 pinned, 0 now."
}

test "a gain doesn't cancel a loss, and a faint pose isn't a slow turn" {
  tab = open_tab("/")
  hear_days(tab, [:monday])
  teach_sorrow(tab)
  tab.click("Pin this robot")
  tab.click("Pose as attentive")
  for end in ["left brow's left", "left brow's right", "middle brow's left"] {
    for _ in 0..2 { tab.press_in("The {end} end", "pageup") }
  }

  expect week_shown(tab)[..3] == ["Noor N N T T", "Bea T N N T", "Lev T N N N"]
  expect summary_shown(tab) == "1 better, 4 worse. Stars: 2 pinned, 2 now."
  expect (flagged(tab, "better"), flagged(tab, "worse")) == (1, 4)
  expect slow_turns_shown(tab) == ["Delighted to Sorry: 2 glances, 2 points lost"]
}

const after_nudge = "1 better, 1 worse. Stars: 10 pinned, 9 now."

// The stock robot is pinned, and one end of Amused has been raised since.
fn open_nudged_week() -> BrowserTab {
  tab = open_tab("/")
  install_stock_week(tab, is_pinned: true)
  tab.click("Mood Amused")
  tab.press_in("The left brow's left end", "pageup")
  tab
}

test "one key's worth of posing helps on Wednesday and hurts on Thursday" {
  tab = open_nudged_week()
  expect summary_shown(tab) == after_nudge
  expect tab.name_of(css(".mark:has([data-flag=better])"))
    == "Yusuf on Wednesday, sentence 3: Touched, better than the pinned robot's Nearly"
  expect tab.name_of(css(".mark:has([data-flag=worse])"))
    == "Lev on Thursday, sentence 8: Hurt, worse than the pinned robot's Nearly"

  tab.click("Back to pinned")
  expect summary_shown(tab) == "0 better, 0 worse. Stars: 10 pinned, 10 now."
  expect earlier_stars(tab) == ["9 stars"]
  tab.click("Undo")
  expect summary_shown(tab) == after_nudge
}

fn earlier_stars(tab: BrowserTab) -> List<Text> {
  tab.texts(css(".earlier small")).map(facts => facts.replace("· 16 arrows · ", ""))
}

test "a displaced robot is kept, and so is an unpinned one whose row had been removed" {
  set_time_limit(120s)
  tab = open_nudged_week()
  for button in ["Back to pinned", "Undo", "Pin this robot"] { tab.click(button) }
  expect earlier_stars(tab) == ["9 stars", "10 stars"]

  reset(tab)
  tab.reload()
  expect summary_shown(tab).ends_with("Stars: 9 pinned, 0 now.")
  ask_to_remove(tab, 0)
  agree(tab)
  expect earlier_stars(tab) == ["10 stars"] and flagged(tab, "worse") > 0
  expect summary_shown(tab).ends_with("Stars: 9 pinned, 0 now.")

  tab.click("Unpin")
  expect tab.count(css(".flag, .summary, .pinned")) == 0
  expect earlier_stars(tab) == ["10 stars", "9 stars"]

  // Nobody jokes on Monday, so both have the taught robot's two stars then.
  hear_days(tab, [:monday])
  expect earlier_stars(tab) == ["2 stars", "2 stars"]
}
