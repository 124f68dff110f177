// Reads and writes what the page saves. A test of an old or a damaged save spells out its text.
import json { Json }
import test_tabs { BrowserTab }
import ../rules/design { Design }
import ../rules/starter { starter_design }
import ../stories/visitors { first_seed }
import ../stories/week { Day, workdays }
import ./robots { stock_robot }

pub fn saved_design(tab: BrowserTab) -> Design {
  saved = tab.stored(:local, "design") else return starter_design()
  json.try_decode<Design>(saved) else panic("the saved design breaks the rules")
}

pub fn install(tab: BrowserTab, robot: Design) { tab.store(:local, "design", json.encode(robot)) }

pub fn saved_pin(tab: BrowserTab) -> Design? {
  json.try_decode<Design>(try tab.stored(:local, "pin"))
}

data SavedRobots is Json { robots: List<Design> }

pub fn saved_earlier_robots(tab: BrowserTab) -> List<Design> {
  json.decode<SavedRobots>(tab.stored(:local, "shelf") else return []).robots
}

// A day's visitors, those of them that have been heard, and the seed of any crowd that it keeps.
pub data Crowd is Json { seed: u32 = first_seed, heard: List<Int> = [0, 1, 2], kept: u32? = none }
data SavedDiary is Json { shifts: Map<Day, Crowd> }

// Every other day has its first visitors, all waiting.
pub fn install_crowds(tab: BrowserTab, crowds: [(Day, Crowd)]) {
  tab.store(:local, "diary", json.encode(SavedDiary { shifts: Map.of(crowds, it => it) }))
}

// Saves that these days' first visitors have all been heard, and no others.
pub fn hear_days(tab: BrowserTab, days: [Day]) {
  install_crowds(tab, days.map(day => (day, Crowd {})))
}

// Gives a tab the stock robot, and a week that has all been heard.
pub fn install_stock_week(tab: BrowserTab, is_pinned: Bool = false) {
  install(tab, stock_robot())
  hear_days(tab, workdays)
  if is_pinned { tab.click("Pin this robot") }
}
