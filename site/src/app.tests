import test_tabs { css, open_tab, role, wait }

with test_tabs

test "a story plays, and the starter's delight lasts into the funeral" {
  tab = open_tab("/")
  expect tab.texts(css(".caption")) == ["Noor has something to tell the robot."]
  expect tab.is_visible(role(:img, "The robot looks attentive"))

  tab.click("Play")
  wait(4s)
  expect tab.texts(css(".caption"))
    == ["Wonderful news: Granny Ida took up skydiving at eighty-nine."]
  expect tab.texts(css(".remark")) == ["I knew you'd be pleased!"]

  wait(17500ms)
  expect tab.texts(css(".caption")) == ["The funeral was well attended. We sang all her favorites."]
  expect tab.texts(css(".remark")) == ["Why do you look so pleased?"]
  expect tab.is_visible(role(:img, "The robot looks delighted"))
}

test "a paused story stays where it is" {
  tab = open_tab("/")
  tab.click("Play")
  wait(1s)
  tab.click("Pause")
  wait(10s)
  expect tab.texts(css(".caption")) == ["Wonderful news:"]
}
