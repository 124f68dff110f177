import test_tabs { BrowserTab, css }

pub fn mood_names(tab: BrowserTab) -> List<Text> { tab.texts(css(".mood .name")) }

// Gives the starter what it lacks on Monday: a sorry mood, and an arrow to it for a loss.
pub fn teach_sorrow(tab: BrowserTab) {
  tab.click("Add a mood")
  tab.click("Pose as sorry")
  tab.click("Mood Delighted")
  tab.type("On a loss", "Sorry")
}

// The heights at which the ends of the brows are drawn on the stage.
pub fn brow_ends(tab: BrowserTab) -> List<F64> {
  ["left", "middle", "right"].flat_map(place => {
    path = tab.attribute(css(".scene .brow[data-place={place}]"), "d") else panic("no such brow")
    parts = path.words().list()
    [parts[2], parts[7]].map(number => number.to_float() else panic("not a number"))
  })
}
