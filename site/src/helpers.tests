import test_tabs { BrowserTab, css }

pub fn mood_names(tab: BrowserTab) -> List<Text> { tab.texts(css(".mood .name")) }

// Gives the starter what it lacks on Monday: a sorry mood, and an arrow to it for a loss.
pub fn teach_sorrow(tab: BrowserTab) {
  tab.click("Add a mood")
  tab.click("Pose as sorry")
  tab.click("Mood Delighted")
  tab.type("On a loss", "Sorry")
}
