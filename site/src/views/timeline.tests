import test_tabs { BrowserTab, css, open_tab }
import ../helpers/screen { time_slider }

with test_tabs

fn band(tab: BrowserTab, name: Str) -> List<Text> {
  List.filled_by(tab.count(css(".{name} .span")), i => {
    span = css(".{name} .span:nth-child({i + 1})")
    ["data-tone", "x", "width"].map(field => tab.attribute(span, field) else "?").join(" ")
  })
}

test "the bands show what was hoped for, and what was showing" {
  tab = open_tab("/")
  tab.click("Skip to the end")
  expect band(tab, "hoped-for")
    == ["delighted 1 134", "delighted 135 131", "sorry 266 163", "sorry 429 133"]
  expect band(tab, "showing") == ["attentive 0 31", "delighted 31 40", "delighted 71 491"]
  for tick in [94, 225, 388, 521] { expect tab.count(css(".glance[d='M {tick} 1 V 31']")) == 1 }
  expect tab.attribute(css(".unheard"), "width") == "0"
}

test "the bands mark a faint look and the playhead, and are covered beyond what's been heard" {
  tab = open_tab("/")
  tab.type(time_slider, "200")
  tab.type(time_slider, "50")
  expect tab.attribute(css(".showing .faint"), "x") == "31"
  expect tab.attribute(css(".playhead"), "d") == "M 50 -3 V 35"
  expect tab.attribute(css(".unheard"), "x") == "201"
  expect tab.attribute(css(".unheard"), "width") == "361"
}
