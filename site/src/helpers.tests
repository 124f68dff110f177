import codec
import json
import test_tabs { BrowserTab, css, open_tab }
import ./helpers/robots { mood_with }
import ./rules/design { Design, Name }
import ./rules/face { Face }
import ./stories/week { Day }

pub fn mood_names(tab: BrowserTab) -> List<Text> { tab.texts(css(".mood .name")) }

// Gives the starter what it lacks on Monday: a sorry mood, and an arrow to it for a loss.
pub fn teach_sorrow(tab: BrowserTab) {
  tab.click("Add a mood")
  tab.click("Pose as sorry")
  tab.click("Mood Delighted")
  tab.type("On a loss", "Sorry")
}

pub fn open_day(tab: BrowserTab, day: Day) {
  tab.click(css(".days [role=tab]:nth-child({Int(day) + 1})"))
}

// Each visitor in the week's panel, as in "Noor T T H H" or "Bea waiting".
pub fn week_shown(tab: BrowserTab) -> List<Text> { tab.texts(css(".caller")) }

// The heights at which the ends of the brows are drawn, on the stage or in some other picture.
pub fn brow_ends(tab: BrowserTab, picture: Str = ".scene") -> List<F64> {
  ["left", "middle", "right"].flat_map(place => {
    path = tab.attribute(css("{picture} .brow[data-place={place}]"), "d") else panic("no such brow")
    parts = path.words().list()
    [parts[2], parts[7]].map(number => number.to_float() else panic("not a number"))
  })
}

// The same, in their motors' steps.
pub fn heights_shown(tab: BrowserTab, picture: Str = ".scene") -> List<Int> {
  brow_ends(tab, picture: picture).map(y => ((-46.0 - y) / 0.44).round().to_int_clamped(-999, 999))
}

pub fn slow_turns_shown(tab: BrowserTab) -> List<Text> { tab.texts(css(".slow-turns li")) }

pub fn try_link(name: Name) {
  shared = Design(mood_with(Face {}, name: name, x: 400, y: 200))
  tab = open_tab("/#robot={codec.base64_url(json.encode(shared))}")
  tab.click("Try it")
  tab.close()
}

pub fn reset(tab: BrowserTab) {
  tab.click("How to play")
  tab.click("Reset the robot")
}

pub fn bring_back(tab: BrowserTab, row: Int) {
  tab.click(css(".earlier li:nth-child({row + 1}) button", text: "Bring back"))
}

pub fn ask_to_remove(tab: BrowserTab, row: Int) {
  tab.click(css(".earlier li:nth-child({row + 1}) button", text: "Remove"))
}

pub fn agree(tab: BrowserTab) { tab.click(css("dialog button", text: "Remove")) }

pub fn summary_shown(tab: BrowserTab) -> Text { tab.texts(css(".summary")).join(" ") }
