import codec
import json
import test_tabs { BrowserTab, css, open_tab }
import ./rules/cue { Cue }
import ./rules/design { Design, Exit, Mood, MoodId, Name, Spot }
import ./rules/expression { Expression }
import ./rules/face { Face }
import ./rules/layout { free_spot }
import ./rules/starter { starter_design }
import ./stories/week { Day, workdays }

pub fn mood_names(tab: BrowserTab) -> List<Text> { tab.texts(css(".mood .name")) }

pub fn saved_design(tab: BrowserTab) -> Design {
  saved = tab.stored(:local, "design") else return starter_design()
  json.try_decode<Design>(saved) else panic("the saved design breaks the rules")
}

// Gives the starter what it lacks on Monday: a sorry mood, and an arrow to it for a loss.
pub fn teach_sorrow(tab: BrowserTab) {
  tab.click("Add a mood")
  tab.click("Pose as sorry")
  tab.click("Mood Delighted")
  tab.type("On a loss", "Sorry")
}

// Gives the robot a mood for each cue, which that cue always leads to. It's soon in the right
// mood, and seldom has the right face.
pub fn install_mimic(tab: BrowserTab) -> Design {
  looks = [Expression.delighted, :sorry, :concerned, :amused, :attentive, :outraged]
  moods = List.filled_by(looks.size, i => Mood {
    name: looks[i].title(),
    pose: looks[i].stock_pose(),
    spot: Spot { x: 100 + 120 * i, y: 200 },
  })

  var mimic = Design(moods[0])
  for mood in moods[1..] { _ = mimic.add(mood) }
  for from in 0..moods.size {
    for cue in Cue.all { mimic.connect(Exit { from, cue }, Int(cue)) }
  }

  mimic.start_in(4)
  tab.store(:local, "design", json.encode(mimic))
  mimic
}

// The seven moods and sixteen arrows that win the week, but in stock poses, and where Add a mood
// would put them.
pub fn stock_robot() -> Design {
  var stock = starter_design()
  added: List<(Name, Expression)> = [
    ("Sorry", :sorry), ("Concerned", :concerned), ("Amused", :amused), ("Mending", :sorry),
    ("Outraged", :outraged),
  ]

  for (name, look) in added {
    _ = stock.add(Mood { name, pose: look.stock_pose(), spot: free_spot(stock) })
  }

  arrows: List<(MoodId, Cue, MoodId)> = [
    (0, :complaint, 6), (1, :loss, 2), (1, :warning, 3), (1, :joke, 4), (1, :complaint, 6),
    (2, :pause, 5), (3, :loss, 2), (3, :good_news, 1), (4, :warning, 3), (4, :good_news, 1),
    (4, :loss, 2), (5, :joke, 4), (5, :good_news, 1), (5, :complaint, 6), (6, :loss, 1),
  ]

  for (from, cue, to) in arrows { stock.connect(Exit { from, cue }, to) }
  stock
}

pub fn moods_at(spots: [(Int, Int)]) -> Design {
  moods = spots.map(((x, y)) => Mood { name: "Mood", pose: Face {}, spot: Spot { x, y } })
  var design = Design(moods[0])
  for mood in moods[1..] { _ = design.add(mood) }
  design
}

pub fn install(tab: BrowserTab, robot: Design) { tab.store(:local, "design", json.encode(robot)) }

// Saves that these days' first visitors have all been heard, and no others.
pub fn hear_days(tab: BrowserTab, days: [Day]) {
  shifts = days.map(day => `["DAY",{"seed":2,"heard":[0,1,2]}]`.replace("DAY", day.name))
  tab.store(:local, "diary", `{"shifts":[` + shifts.join(",") + "]}")
}

pub fn hear_week(tab: BrowserTab) { hear_days(tab, workdays) }

pub fn open_day(tab: BrowserTab, day: Day) {
  tab.click(css(".days [role=tab]:nth-child({Int(day) + 1})"))
}

// Each visitor in the week's panel, as in "Noor T T H H" or "Bea waiting".
pub fn week_shown(tab: BrowserTab) -> List<Text> { tab.texts(css(".caller")) }

// The heights at which the ends of the brows are drawn, on the stage or in some other picture.
pub fn brow_ends(tab: BrowserTab, picture: Str = ".scene") -> List<F64> {
  ["left", "middle", "right"].flat_map(place => {
    path = tab.attribute(css("{picture} .brow[data-place={place}]"), "d") else panic("no such brow")
    parts = path.words().list()
    [parts[2], parts[7]].map(number => number.to_float() else panic("not a number"))
  })
}

// The same, in their motors' steps.
pub fn heights_shown(tab: BrowserTab, picture: Str = ".scene") -> List<Int> {
  brow_ends(tab, picture: picture).map(y => ((-46.0 - y) / 0.44).round().to_int_clamped(-999, 999))
}

pub fn heights_of(shown: Face) -> List<Int> {
  [shown.left, shown.middle, shown.right].flat_map(brow => [Int(brow.left), brow.right])
}

pub fn slow_turns_shown(tab: BrowserTab) -> List<Text> { tab.texts(css(".slow-turns li")) }

pub fn try_link(name: Name) {
  shared = Design(Mood { name, pose: Face {}, spot: Spot { x: 400, y: 200 } })
  tab = open_tab("/#robot={codec.base64_url(json.encode(shared))}")
  tab.click("Try it")
  tab.close()
}

pub fn reset(tab: BrowserTab) {
  tab.click("How to play")
  tab.click("Reset the robot")
}

pub fn bring_back(tab: BrowserTab, row: Int) {
  tab.click(css(".earlier li:nth-child({row + 1}) button", text: "Bring back"))
}

pub fn ask_to_remove(tab: BrowserTab, row: Int) {
  tab.click(css(".earlier li:nth-child({row + 1}) button", text: "Remove"))
}

pub fn agree(tab: BrowserTab) { tab.click(css("dialog button", text: "Remove")) }

pub fn summary_shown(tab: BrowserTab) -> Text { tab.texts(css(".summary")).join(" ") }
