import test_tabs { css, open_tab }
import ../helpers/robots { mimic_robot }
import ../helpers/saves { install }
import ../helpers/screen { mood_names, share, teach_sorrow }
import ../rules/starter { starter_design }

with test_tabs

fn link_to_sorry_robot() -> Text {
  tab = open_tab("/", browser: "sender")
  teach_sorrow(tab)
  link = share(tab)
  expect tab.is_visible("Copied a link to your robot.")
  link
}

test "a friend who accepts a link gets the same robot, and can undo that" {
  friend = open_tab(link_to_sorry_robot())
  friend.click("Try it")
  expect mood_names(friend) == ["Listening", "Delighted", "Sorry"]
    and friend.count(css(".link")) == 2
  friend.click("Undo")
  expect mood_names(friend) == ["Listening", "Delighted"]
}

test "a friend who declines keeps their own, and isn't asked again" {
  friend = open_tab(link_to_sorry_robot())
  friend.click("Cancel")
  friend.reload()
  expect mood_names(friend) == ["Listening", "Delighted"] and not friend.is_visible("Try it")
}

test "a link that has been cut short changes nothing, and says so" {
  friend = open_tab(link_to_sorry_robot().first_bytes(200))
  expect friend.is_visible("The robot in that link is damaged, so yours is still here.")
  expect mood_names(friend) == ["Listening", "Delighted"]
}

test "a link that has been made to break a rule is refused" {
  (sound, broken) = each(
    (`"start":0`, `"start":5`),
    (`"good_news"},1]`, `"good_news"},1],[{"from":0,"cue":"good_news"},1]`),
    (`"left":100`, `"left":101`),
  )

  shared = json.encode(starter_design())
  expect open_tab("/#robot={codec.base64_url(shared)}").is_visible("Try it")
  friend = open_tab("/#robot={codec.base64_url(shared.replace(sound, broken))}")
  expect friend.is_visible("The robot in that link is damaged, so yours is still here.")
  expect friend.stored(:local, "design") is none
}

test "a link carries the whole robot, and nothing is saved unless the friend says yes" {
  tab = open_tab("/", browser: "sender")
  sent = mimic_robot()
  install(tab, sent)
  friend = open_tab(share(tab))
  expect friend.stored(:local, "design") is none

  is_wanted = each(false, true)
  if is_wanted { friend.click("Try it") } else { friend.press("escape") }
  saved = friend.stored(:local, "design").map(text => json.decode<Design>(text))
  expect saved == if is_wanted { some(sent) } else { none }
}

test "someone who tries a link in a second tab can still get their own robot back" {
  mine = open_tab("/")
  teach_sorrow(mine)
  linked = open_tab("/#robot={encode(starter_design())}")
  linked.click("Try it")
  mine.press_in("Mood Listening", "left")
  expect linked.is_disabled("Undo") and mine.count(css(".mood")) == 2

  expect linked.is_visible("Bring back Listening, Delighted, Sorry")
  linked.click("Bring back Listening, Delighted, Sorry")
  expect mood_names(mine) == ["Listening", "Delighted", "Sorry"]
}

// A test can't serve the page from a folder, so a file's name and a query stand in for one.
test "a link leaves the page at its own address, which is where the next link leads" {
  home = each("/", "/index.html", "/index.html?from=a%20friend")
  (code, answer) = each<(Text, Text?)>(
    (encode(starter_design()), some("Try it")),
    (encode(starter_design()), some("Cancel")),
    (Text("damaged"), none),
  )

  friend = open_tab("{home}#robot={code}")
  if answer is some(button) { friend.click(button) }
  expect friend.address() == home
  friend.click("Share")
  expect (friend.copied() else "").contains("{home}#robot=")
}
