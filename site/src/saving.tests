// What outlasts a reload, and what the page says when a save can't be read.
import codec
import test_tabs { css, open_tab }
import ./helpers/saves { saved_design }
import ./helpers/screen {
  earlier_shown, mood_names, open_day, reset, story_field, summary_shown, teach_sorrow, week_shown,
}

with test_tabs

test "the design outlasts a reload" {
  tab = open_tab("/")
  teach_sorrow(tab)
  tab.reload()
  expect mood_names(tab) == ["Listening", "Delighted", "Sorry"] and tab.count(css(".link")) == 2
}

const unreadable_robot = "Your saved robot couldn't be read, so this is the starter."

test "the page says when the saved robot can't be read, and only then" {
  tab = open_tab("/")
  expect not tab.is_visible(unreadable_robot)
  teach_sorrow(tab)
  tab.reload()
  expect not tab.is_visible(unreadable_robot)

  saved = tab.stored(:local, "design") else panic("nothing was saved")

  // One is cut short, and the other is whole but breaks the diagram's rules.
  damaged = each<Text>(saved.first_bytes(saved.size / 2), `{"moods":[],"arrows":[],"start":3}`)
  tab.store(:local, "design", damaged, is_heard: false)
  tab.reload()
  expect tab.is_visible(unreadable_robot) and mood_names(tab) == ["Listening", "Delighted"]

  // Once it has been changed, it's no longer the starter, even if there's no room to save it.
  tab.set_storage_full(each(false, true))
  tab.click("Add a mood")
  expect not tab.is_visible(unreadable_robot) and mood_names(tab).size == 3
}

table notice_for(key: Str) -> Str {
  "design" => "Your saved robot couldn't be read, so this is the starter."
  "diary"  => "Your saved visitors couldn't be read, so the week starts again."
  "pin"    => "Your pinned robot couldn't be read, so nothing is pinned."
  "shelf"  => "Your earlier robots couldn't be read."
  "story"  => "Your saved story couldn't be read, so this is the sample."
  else     => "Anything else that's saved needs a notice too."
}

test "whichever of the page's saves is damaged, and however, the page says which" {
  set_time_limit(120s)
  tab = open_tab("/")
  tab.click("Skip to the end")
  tab.click("Add a mood")
  tab.click("Pin this robot")
  reset(tab)
  open_day(tab, :sunday)
  tab.type(story_field, "We won.")
  expect tab.stored_keys(:local).size >= 5
  for key in tab.stored_keys(:local) {
    sound = tab.stored(:local, key) else panic("a key has no value")
    cut_short = [0, 1, sound.size / 2, sound.size - 1].map(size => Text(sound.first_bytes(size)))
    for saved in cut_short + ["{sound}x", "null", "7", sound] {
      tab.store(:local, key, saved, is_heard: false)
      tab.reload()
      open_day(tab, :sunday)
      expect tab.texts(css(".alert")).join(" ") == if saved == sound { "" } else { notice_for(key) }
    }
  }
}

// The taught robot, just as the page has saved and shared it.
const saved_robot = [
  `{"moods":[`,
  `[0,{"name":"Listening","pose":{"left":{"left":0,"right":0},`,
  `"middle":{"left":0,"right":0},"right":{"left":0,"right":0}},`,
  `"spot":{"x":130,"y":210}}],`,
  `[1,{"name":"Delighted","pose":{"left":{"left":80,"right":100},`,
  `"middle":{"left":100,"right":100},"right":{"left":100,"right":80}},`,
  `"spot":{"x":390,"y":120}}],`,
  `[2,{"name":"Sorry","pose":{"left":{"left":-100,"right":60},`,
  `"middle":{"left":20,"right":20},"right":{"left":60,"right":-100}},`,
  `"spot":{"x":660,"y":210}}]],`,
  `"arrows":[[{"from":0,"cue":"good_news"},1],[{"from":1,"cue":"loss"},2]],"start":0}`,
].join("")

test "the saves and links that players already have still open" {
  tab = open_tab("/")
  for key in ["design", "pin"] { tab.store(:local, key, saved_robot, is_heard: false) }
  tab.store(:local, "shelf", `{"robots":[` + saved_robot + "]}", is_heard: false)
  tab.store(:local, "diary", `{"shifts":[["monday",{"seed":2,"heard":[0]}]]}`, is_heard: false)
  tab.store(:local, "story", `"Granny died—it was sudden."`, is_heard: false)
  tab.reload()
  open_day(tab, :sunday)
  expect tab.count(css(".alert")) == 0 and week_shown(tab)[..2] == ["Noor T T N T", "Bea waiting"]
  expect summary_shown(tab) == "0 better, 0 worse. Stars: 0 pinned, 0 now."
  expect earlier_shown(tab) == ["Listening, Delighted, Sorry · 2 arrows · 0 stars"]
  expect tab.texts(css(".sentence")) == ["Granny died—it was sudden."]

  friend = open_tab("/#robot={codec.base64_url(saved_robot)}", browser: "friend")
  friend.click("Try it")
  expect saved_design(friend) == saved_design(tab)
}
