// Drives the page, and reads it back.
import codec
import json
import test_tabs { BoundingBox, BrowserTab, css, open_blank_tab, open_tab }
import ../rules/design { Design, Name }
import ../rules/face { Face }
import ../stories/week { Day }
import ./robots { mood_with }

pub const name_field = "Name of the mood"
pub const story_field = "Your story, a sentence to a line"
pub const time_slider = "Time in the story"

pub fn open_touch_screen(width: Int, height: Int) -> BrowserTab {
  tab = open_blank_tab()
  tab.add_touch_screen()
  tab.resize(width, height)
  tab.visit("/")
  tab
}

pub fn day_tab(day: Day) -> Text { ".days [role=tab]:nth-child({Int(day) + 1})" }

pub fn open_day(tab: BrowserTab, day: Day) { tab.click(css(day_tab(day))) }

// The day's first visitor has the index 0.
pub fn choose_visitor(tab: BrowserTab, index: Int) {
  tab.click(css(".queue [role=tab]:nth-child({index + 1})"))
}

pub fn hear_everyone(tab: BrowserTab) {
  for index in 0..3 {
    choose_visitor(tab, index)
    tab.click("Skip to the end")
  }
}

// Gives the starter what it lacks on Monday: a sorry mood, and an arrow to it for a loss.
pub fn teach_sorrow(tab: BrowserTab) {
  tab.click("Add a mood")
  tab.click("Pose as sorry")
  tab.click("Mood Delighted")
  tab.type("On a loss", "Sorry")
}

pub fn erase_name(tab: BrowserTab) {
  tab.press_in(name_field, "end")
  for _ in 0..tab.value(name_field).char_count() { tab.press("backspace") }
  expect tab.value(name_field) == ""
}

// Presses Share, and returns the link as an address that a tab can open.
pub fn share(tab: BrowserTab) -> Text {
  tab.click("Share")
  link = tab.copied() else panic("nothing was copied")
  "/#{link.cut('#').1 else panic("the link has no fragment")}"
}

pub fn try_link(name: Name) {
  shared = Design(mood_with(Face {}, name: name, x: 400, y: 200))
  tab = open_tab("/#robot={codec.base64_url(json.encode(shared))}")
  tab.click("Try it")
  tab.close()
}

pub fn reset(tab: BrowserTab) {
  tab.click("How to play")
  tab.click("Reset the robot")
}

pub fn bring_back(tab: BrowserTab, row: Int) {
  tab.click(css(".earlier li:nth-child({row + 1}) button", text: "Bring back"))
}

pub fn ask_to_remove(tab: BrowserTab, row: Int) {
  tab.click(css(".earlier li:nth-child({row + 1}) button", text: "Remove"))
}

pub fn agree(tab: BrowserTab) { tab.click(css("dialog button", text: "Remove")) }

pub fn mood_names(tab: BrowserTab) -> List<Text> { tab.texts(css(".mood .name")) }

pub fn selected_mood(tab: BrowserTab) -> Text {
  tab.texts(css(".mood[aria-pressed=true] .name")).join(", ")
}

// The mood that the robot is in, as its chest shows it.
pub fn chest(tab: BrowserTab) -> Text { tab.texts(css(".mood-name")).join(", ") }

pub fn tick_shown(tab: BrowserTab) -> Int {
  tab.value(time_slider).to_int() else panic("not a number")
}

// The heights at which the ends of the brows are drawn, on the stage or in some other picture.
pub fn brow_ends(tab: BrowserTab, picture: Str = ".scene") -> List<F64> {
  ["left", "middle", "right"].flat_map(place => {
    path = tab.attribute(css("{picture} .brow[data-place={place}]"), "d") else panic("no such brow")
    parts = path.words().list()
    [parts[2], parts[7]].map(number => number.to_float() else panic("not a number"))
  })
}

// Where the end of a brow is drawn when it's at rest.
pub const resting_y = -46.0

// The heights of those ends, in their motors' steps.
pub fn heights_shown(tab: BrowserTab, picture: Str = ".scene") -> List<Int> {
  brow_ends(tab, picture: picture)
    .map(y => ((resting_y - y) / 0.44).round().to_int_clamped(-999, 999))
}

// Each visitor in the week's panel, as in "Noor T T H H" or "Bea waiting".
pub fn week_shown(tab: BrowserTab) -> List<Text> { tab.texts(css(".caller")) }

pub fn slow_turns_shown(tab: BrowserTab) -> List<Text> { tab.texts(css(".slow-turns li")) }

pub fn summary_shown(tab: BrowserTab) -> Text { tab.texts(css(".summary")).join(" ") }

pub fn earlier_shown(tab: BrowserTab) -> List<Text> { tab.texts(css(".earlier li > span")) }

pub fn earlier_count(tab: BrowserTab) -> Int { tab.count(css(".earlier li")) }

// The pose that the handles are set to, from the left.
pub fn pose_shown(tab: BrowserTab) -> Text {
  ["left", "middle", "right"]
    .flat_map(place => ["left", "right"].map(end => "The {place} brow's {end} end"))
    .map(handle => tab.attribute(handle, "aria-valuenow") else "?")
    .join(" ")
}

fn is_inside(inner: BoundingBox, outer: BoundingBox) -> Bool {
  outer.y - 1.0 <= inner.y and inner.y + inner.height <= outer.y + outer.height + 1.0
}

// Whether every match is wholly between the top and the bottom of the window.
pub fn is_in_view(tab: BrowserTab, selector: Str, height: F64) -> Bool {
  window = BoundingBox { x: 0.0, y: 0.0, width: 0.0, height }
  tab.bounding_boxes(css(selector)).all(box => is_inside(box, window))
}

pub fn is_row_showing(tab: BrowserTab, row: Str) -> Bool {
  is_inside(tab.bounding_box(css(row)), tab.bounding_box(css("#replay-rows")))
}
