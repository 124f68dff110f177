import json
import test_tabs { BrowserTab, css }
import ./rules/cue { Cue }
import ./rules/design { Design, Exit, Mood, Spot }
import ./rules/expression { Expression }
import ./rules/face { Face }
import ./rules/starter { starter_design }

pub fn mood_names(tab: BrowserTab) -> List<Text> { tab.texts(css(".mood .name")) }

pub fn saved_design(tab: BrowserTab) -> Design {
  saved = tab.stored(:local, "design") else return starter_design()
  json.try_decode<Design>(saved) else panic("the saved design breaks the rules")
}

// Gives the starter what it lacks on Monday: a sorry mood, and an arrow to it for a loss.
pub fn teach_sorrow(tab: BrowserTab) {
  tab.click("Add a mood")
  tab.click("Pose as sorry")
  tab.click("Mood Delighted")
  tab.type("On a loss", "Sorry")
}

// Gives the robot a mood for each cue, which that cue always leads to. It's soon in the right
// mood, and seldom has the right face.
pub fn install_mimic(tab: BrowserTab) -> Design {
  looks = [Expression.delighted, :sorry, :concerned, :amused, :attentive, :outraged]
  moods = List.filled_by(looks.size, i => Mood {
    name: looks[i].title(),
    pose: looks[i].stock_pose(),
    spot: Spot { x: 100 + 120 * i, y: 200 },
  })

  var mimic = Design(moods[0])
  for mood in moods[1..] { _ = mimic.add(mood) }
  for from in 0..moods.size {
    for cue in Cue.all { mimic.connect(Exit { from, cue }, Int(cue)) }
  }

  mimic.start_in(4)
  tab.store(:local, "design", json.encode(mimic))
  mimic
}

// The heights at which the ends of the brows are drawn, on the stage or in some other picture.
pub fn brow_ends(tab: BrowserTab, picture: Str = ".scene") -> List<F64> {
  ["left", "middle", "right"].flat_map(place => {
    path = tab.attribute(css("{picture} .brow[data-place={place}]"), "d") else panic("no such brow")
    parts = path.words().list()
    [parts[2], parts[7]].map(number => number.to_float() else panic("not a number"))
  })
}

// The same, in their motors' steps.
pub fn heights_shown(tab: BrowserTab, picture: Str = ".scene") -> List<Int> {
  brow_ends(tab, picture: picture).map(y => ((-46.0 - y) / 0.44).round().to_int_clamped(-999, 999))
}

pub fn heights_of(shown: Face) -> List<Int> {
  [shown.left, shown.middle, shown.right].flat_map(brow => [Int(brow.left), brow.right])
}
