import random
import test_tabs { BrowserTab, css, open_tab, wait }
import ../helpers/saves { Crowd, install_crowds }
import ../helpers/screen {
  choose_visitor, day_tab, hear_everyone, open_day, teach_sorrow, tick_shown, time_slider,
}
import ../rules/starter { starter_design }

with test_tabs

fn rating_shown(tab: BrowserTab) -> List<Text> { tab.texts(css(".report b, .report small")) }

fn stars_on(tab: BrowserTab, day: Day) -> Text? {
  tab.attribute(css("{day_tab(day)} .stars"), "aria-label")
}

test "a day is rated once everyone has been heard, and the rating follows the design" {
  tab = open_tab("/")
  expect rating_shown(tab) == ["Not rated yet", "Hear all three visitors out."]
  hear_everyone(tab)

  // Six glances are touched and five are hurt, and Lev's engagement leaves the brows only 54 steps.
  // That's 3 points out of 24.
  expect tab.texts(css(".standing")) == ["0%", "0%", "37%"]
  expect rating_shown(tab) == ["12% sympathy", "The next star is at 50%."]
  expect stars_on(tab, :monday) == "0 stars" and stars_on(tab, :tuesday) == "not rated yet"

  // Now each visitor's loss is met a little late, which costs a point each.
  teach_sorrow(tab)
  expect tab.texts(css(".standing")) == ["87%", "87%", "75%"]
  expect rating_shown(tab) == ["83% sympathy", "The next star is at 90%."]
  expect stars_on(tab, :monday) == "2 stars" and tab.count(css(".report .earned")) == 2
}

test "a sorry pose that's nearer to delight earns Monday's third star" {
  tab = open_tab("/")
  hear_everyone(tab)
  teach_sorrow(tab)
  tab.click("Mood Sorry")
  for _ in 0..2 { tab.press_in("The left brow's right end", "pageup") }
  expect rating_shown(tab) == ["91% sympathy", "Full marks. Keep them all week!"]
}

test "a visitor who is cut off partway hasn't been heard" {
  tab = open_tab("/")
  tab.click("Play")
  wait(10s)
  choose_visitor(tab, 1)
  wait(60s)
  expect tick_shown(tab) == 0
  expect tab.texts(css(".standing")) == ["waiting", "waiting", "waiting"]
}

test "a reload goes on with the first visitor who is still waiting" {
  tab = open_tab("/")
  hear_everyone(tab)
  tab.click("On to Tuesday")
  tab.click("Skip to the end")
  second = tab.texts(css(".who"))[1]
  tab.reload()
  expect stars_on(tab, :monday) == "0 stars"
  expect tab.texts(css(".caption")) == ["{second} has something to tell the robot."]
}

test "new visitors have to be heard afresh, even in a tab that was partway through a story" {
  (first, second) = (open_tab("/"), open_tab("/"))
  hear_everyone(first)
  second.type(time_slider, "550")
  first.click("New visitors")
  for tab in [first, second] {
    expect tab.texts(css(".who")) != ["Noor", "Bea", "Lev"]
    expect tick_shown(tab) == 0 and tab.count(css(".moment")) == 0
    expect rating_shown(tab)[0] == "Not rated yet"
  }
}

test "each day keeps its own visitors, and is rated on just those" {
  set_time_limit(120s)
  tab = open_tab("/")
  install_crowds(tab, workdays.map(day => (day, Crowd { seed: u32(Int(day) + 10) })))
  for day in workdays {
    open_day(tab, day)
    visitors = visitors_on(day, u32(Int(day) + 10))
    expected = rate(starter_design(), visitors.map(visitor => visitor.script))
    expect tab.texts(css(".who")) == visitors.map(visitor => visitor.name)
    expect rating_shown(tab)[0] == "{expected.sympathy}% sympathy"
    expect stars_on(tab, day) == expected.stars.with_noun("star", "stars")
  }

  tab.click("New visitors")
  expect stars_on(tab, :saturday) == "not rated yet" and stars_on(tab, :monday) != "not rated yet"
}

test "a day isn't rated while any one visitor is waiting" {
  skipped = each(0..3)
  tab = open_tab("/")
  for index in 0..3 {
    choose_visitor(tab, index)
    if index != skipped { tab.click("Skip to the end") }
  }

  expect stars_on(tab, :monday) == "not rated yet"
}

// Who has come, how they stand, and the day's rating.
fn crowd_shown(tab: BrowserTab) -> List<Text> { tab.texts(css(".who, .standing, .report b")) }

fn stories_told(tab: BrowserTab) -> List<Text> {
  [0, 1, 2].flat_map(index => {
    choose_visitor(tab, index)
    tab.texts(css(".sentence"))
  })
}

test "a rated crowd can be brought back, even after more new visitors and a reload" {
  tab = open_tab("/")
  open_day(tab, :friday)
  expect tab.texts(css(".who")) == ["Horace", "Tomás", "Otis"]
  expect not tab.is_visible("Previous visitors")
  hear_everyone(tab)
  (rated, stories) = (crowd_shown(tab), stories_told(tab))
  for _ in 0..2 { tab.click("New visitors") }
  tab.reload()
  for day in Day.all {
    open_day(tab, day)
    expect tab.is_visible("Previous visitors") == (day == :friday)
  }

  open_day(tab, :friday)
  tab.click("Previous visitors")
  expect crowd_shown(tab) == rated and stories_told(tab) == stories
  expect not tab.is_visible("Previous visitors")
}

test "two rated crowds take turns, each stopped at the start of its first story" {
  tab = open_tab("/")
  open_day(tab, :friday)
  hear_everyone(tab)
  first = crowd_shown(tab)
  tab.click("New visitors")
  hear_everyone(tab)
  second = crowd_shown(tab)
  expect first != second
  for expected in [first, second] {
    choose_visitor(tab, 1)
    tab.click("Play")
    wait(1s)
    tab.click("Previous visitors")
    wait(1s)
    expect crowd_shown(tab) == expected and stars_on(tab, :friday) != "not rated yet"
    expect tick_shown(tab) == 0 and tab.is_visible("Play")
    expect tab.is_visible("{tab.texts(css(".who"))[0]} has something to tell the robot.")
  }
}

test "a crowd from a save that kept none can be brought back, and is rated on the present robot" {
  tab = open_tab("/")
  tab.store(:local, "diary", `{"shifts":[["monday",{"seed":2,"heard":[2,0,1]}]]}`)
  tab.reload()
  open_day(tab, :monday)
  expect rating_shown(tab)[0] == "12% sympathy"
  tab.click("New visitors")
  teach_sorrow(tab)
  tab.click("Previous visitors")
  expect rating_shown(tab)[0] == "83% sympathy"
}

// What a day should be showing, with each crowd known by its names.
data ModelDay { present: List<Text>, heard: Set<Int> = Set(), kept: List<Text>? = none }

test "whatever is done in either tab, the last rated crowd that left a day is one click away" {
  set_time_limit(120s)
  var rng = random.new(u64(each(0..3)))
  (tabs, days) = ([open_tab("/"), open_tab("/")], [Day.monday, :friday])
  var models = List<ModelDay>(), returns = 0
  for day in days {
    open_day(tabs[0], day)
    models.push(ModelDay { present: tabs[0].texts(css(".who")) })
  }

  for _ in 0..60 {
    (tab, which) = (tabs[rng.below(2)], rng.below(2))
    open_day(tab, days[which])
    edit model = models[which]
    rated = if model.heard.size == 3 { some(copy model.present) } else { none }
    match rng.below(10) {
      0..=2 => {
        tab.click("New visitors")
        model = ModelDay { present: tab.texts(css(".who")), kept: rated else model.kept }
      }
      3 | 4 => if model.kept is some(kept) {
        tab.click("Previous visitors")
        model = ModelDay { present: kept, heard: Set.of([0, 1, 2]), kept: rated }
        returns += 1
      }
      5 => tab.reload()
      else => for index in 0..3 {
        if rng.chance(0.2) { continue }
        choose_visitor(tab, index)
        if model.heard.add(index) { tab.click("Skip to the end") }
      }
    }

    for shown in tabs {
      open_day(shown, days[which])
      expect shown.texts(css(".who")) == model.present
      expect shown.texts(css(".standing")).map(it => it != "waiting")
        == [0, 1, 2].map(index => model.heard.has(index))
      expect (rating_shown(shown)[0] != "Not rated yet") == (model.heard.size == 3)
      expect shown.is_visible("Previous visitors") == (model.kept is not none)
    }
  }

  expect returns > 2
}
