// Editing while a story plays. Noor's lasts 561 ticks, and "died" is heard at tick 278.
import random
import test_tabs { BrowserTab, css, open_tab, wait }
import ./helpers/edits { Edit, leave_editor, make }
import ./helpers/saves { Crowd, install_crowds }
import ./helpers/screen {
  bring_back, brow_ends, chest, heights_shown, mood_names, name_field, open_day, reset,
  selected_mood, share, story_field, summary_shown, teach_sorrow, tick_shown, time_slider,
  week_shown,
}
import ./helpers/stories { words_of }
import ./rules/expression { Expression }
import ./stories/visitors { first_seed, visitors_on }

with test_tabs

fn playback(tab: BrowserTab) -> Text { "{tab.texts(css(".play")).join("")} at {tick_shown(tab)}" }

// Waits out a story that has been playing for `so_far`, and which nothing has held up.
fn hear_out(tab: BrowserTab, so_far: Duration) {
  wait(22400ms - so_far)
  expect playback(tab) == "Pause at 560"
  wait(40ms)
  expect playback(tab) == "Again at 561"
}

test "a story plays on while a card is dragged" {
  set_time_limit(120s)
  tab = open_tab("/")
  tab.click("Play")
  wait(2s)
  tab.hover("Mood Delighted")
  tab.pointer_down()
  tab.point_at(css(".board"), 600.0, 300.0)
  tab.pointer_up()
  expect tab.attribute("Mood Delighted", "transform") == "translate(600 300)"
  expect playback(tab) == "Pause at 50"
  hear_out(tab, 2s)
  expect week_shown(tab)[0] == "Noor T T H H"
}

test "a story plays on while a mood is renamed, and the stage and the advice follow" {
  tab = open_tab("/")
  tab.click("Play")
  wait(2s)
  for letters in 1..=7 {
    tab.type(name_field, "Beaming"[..letters])
    wait(200ms)
    expect playback(tab) == "Pause at {50 + 5 * letters}" and chest(tab) == "Beaming"[..letters]
  }

  hear_out(tab, 3400ms)
  expect tab.texts(css(".moment:nth-child(3) .advice"))
    == ["It should look sorry, but “Beaming” has no arrow for a loss."]
}

test "a robot that's taught during a story turns sorry at the loss" {
  tab = open_tab("/")
  tab.click("Pin this robot")
  tab.click("Play")
  for button in ["Add a mood", "Pose as sorry", "Mood Delighted"] {
    wait(2s)
    tab.click(button)
  }

  wait(4s)
  tab.type("On a loss", "Sorry")
  wait(1080ms)
  expect chest(tab) == "Delighted"
  wait(40ms)
  expect chest(tab) == "Sorry"
  hear_out(tab, 11120ms)
  expect week_shown(tab)[0] == "Noor T T N T"
  expect summary_shown(tab) == "2 better, 0 worse. Stars: 0 pinned, 0 now."
}

test "a story plays on when a mood is deleted, and when that's undone" {
  tab = open_tab("/")
  teach_sorrow(tab)
  tab.click("Play")
  wait(5s)
  tab.click("Mood Sorry")
  tab.click("Delete")
  wait(3s)
  is_undone = each(false, true)
  if is_undone { tab.click("Undo") }
  hear_out(tab, 8s)
  expect week_shown(tab)[0] == if is_undone { "Noor T T N T" } else { "Noor T T H H" }
}

test "a pose that's changed before the robot needs it is the one that's judged" {
  tab = open_tab("/")
  teach_sorrow(tab)
  tab.click("Play")
  wait(5s)
  tab.click("Mood Sorry")
  tab.click("Pose as concerned")
  hear_out(tab, 5s)
  expect week_shown(tab)[0] == "Noor T T N N"
}

test "an edit doesn't start a story that's paused or finished" {
  tab = open_tab("/")
  tab.click("Play")
  wait(2s)
  tab.click("Pause")
  tab.click("Add a mood")
  wait(1s)
  expect playback(tab) == "Play at 50"

  tab.click("Skip to the end")
  tab.click("Add a mood")
  wait(1s)
  expect playback(tab) == "Again at 561"
}

test "Back to pinned pauses the story, and so does an edit in another tab" {
  (tab, other) = (open_tab("/"), open_tab("/"))
  tab.click("Pin this robot")
  tab.type(name_field, "Beaming")
  tab.click("Play")
  wait(2s)
  tab.click("Back to pinned")
  wait(1s)
  expect playback(tab) == "Play at 50"

  tab.click("Play")
  wait(2s)
  other.type(name_field, "Glad")
  wait(1s)
  expect playback(tab) == "Play at 100" and chest(tab) == "Glad"
}

test "a name that's half typed when the story ends can be finished" {
  tab = open_tab("/")
  tab.click("Mood Listening")
  tab.click("Play")
  wait(20s)
  tab.type(name_field, "Wait")
  hear_out(tab, 20s)
  for letter in ["i", "n", "g"] { tab.press(letter) }
  expect selected_mood(tab) == "Waiting"
  expect mood_names(tab) == ["Waiting", "Delighted"]
}

type Replacement = link | reset | bring_back | back_to_pinned

test "replacing the whole robot pauses the story, but undoing and redoing that doesn't" {
  tab = open_tab("/")
  tab.type(name_field, "Earlier")
  tab.click("Pin this robot")
  link = share(tab)
  reset(tab)
  tab.click("Pose as attentive")
  tab.click("Play")
  wait(2s)
  match each(Replacement.all) {
    :link => {
      // Asking for a box moves this run to Chromium. In the simulated browser, the change of
      // address closes the link's question as soon as it's asked.
      _ = tab.bounding_box("Share")
      tab.visit(link)
      tab.click("Try it")
    }
    :reset => reset(tab)
    :bring_back => bring_back(tab, 0)
    :back_to_pinned => tab.click("Back to pinned")
  }

  wait(1s)
  expect playback(tab) == "Play at 50" and heights_shown(tab) == [39, 39, 39, 39, 39, 39]

  tab.click("Play")
  tab.click("Undo")
  wait(400ms)
  expect playback(tab) == "Pause at 60" and heights_shown(tab) == [29, 29, 29, 29, 29, 29]
  tab.click("Redo")
  wait(400ms)
  expect playback(tab) == "Pause at 70" and heights_shown(tab) == [39, 39, 39, 39, 39, 39]
}

test "a story plays on if the robot isn't replaced after all, or another tab leaves it alone" {
  (tab, other) = (open_tab("/"), open_tab("/"))
  tab.click("Play")
  reset(tab)
  for button in ["Pin this robot", "Skip to the end"] { other.click(button) }
  tab.click("Add a mood")
  tab.set_storage_full(true)
  tab.click("Back to pinned")
  tab.click("Pose as sorry")
  wait(1s)
  expect playback(tab) == "Pause at 25" and mood_names(tab).size == 3
}

test "choosing a row, a mark or a slow turn pauses the story at the replay's face" {
  tab = open_tab("/")
  teach_sorrow(tab)
  tab.click("Skip to the end")
  tab.click("Again")
  wait(2s)
  tab.click("Start here")
  tab.click(each(Text("Go to sentence 3"), css("#mark-monday-0-2"), css(".slow-turns button")))
  wait(1s)
  expect playback(tab) == "Play at 388"
  expect heights_shown(tab) == heights_shown(tab, picture: ".moment.current")
}

test "Sunday's story plays on through an edit, and ends with the new robot's verdicts" {
  tab = open_tab("/")
  open_day(tab, :sunday)
  tab.type(story_field, "Won\nDied")
  tab.click("Play")
  wait(2s)
  tab.click("Pose as attentive")

  // The brows have 45 steps to go and the glance is 33 ticks away, so it's 12 ticks late.
  wait(40ms * 84)
  expect playback(tab) == "Pause at 122"
  wait(40ms)
  expect playback(tab) == "Again at 123" and tab.texts(css(".verdict")) == ["Puzzled", "Puzzled"]
}

test "deleting the mood that the robot is in lets the story go on, and can be undone and redone" {
  tab = open_tab("/")
  tab.click("Play")
  wait(2s)
  tab.click("Delete")
  wait(2s)
  expect tick_shown(tab) == 100 and chest(tab) == "Listening"

  tab.click("Undo")
  expect chest(tab) == "Delighted" and tab.count(css(".link")) == 1
  tab.click("Redo")
  expect mood_names(tab) == ["Listening"]
}

test "a story plays on through every kind of edit, but not a replacement or one from another tab" {
  set_time_limit(120s)
  change = each(Edit.all)
  tab = open_tab("/")
  is_elsewhere = each(false, true)
  editor = if is_elsewhere { open_tab("/") } else { tab }

  // This leaves something to undo, something to redo, and a robot that isn't the pinned starter.
  for setup in [Edit.pin, :nudge_card, :rename, :undo] { make(editor, setup) }
  tab.type(time_slider, "60")
  tab.click("Play")
  wait(200ms)
  make(editor, change)
  wait(1s)
  if change.replaces_robot() or (is_elsewhere and change != :pin) {
    expect tick_shown(tab) == 65 and tab.is_visible("Play")
  } else {
    expect tick_shown(tab) == 90 and tab.is_visible("Pause")
  }
}

test "a story that's picked up after a change goes on at the motors' speed" {
  tab = open_tab("/")
  tab.type(time_slider, "60")
  tab.click("Play")
  tab.click("Pause")
  make(tab, :stock_pose)

  // Outrage would have had 49 steps of 0.44 by now, from a resting place of -46.
  expect brow_ends(tab) == [-67.56, -24.44, -24.44, -24.44, -24.44, -67.56]
  tab.click("Play")
  wait(40ms)
  expect brow_ends(tab) == [-68.0, -24.0, -24.0, -24.0, -24.0, -68.0]
}

// Noor is the day's last visitor to be heard, so her story's end brings its stars.
fn open_for_last_visitor(browser: Str) -> BrowserTab {
  tab = open_tab("/", browser: browser)
  install_crowds(tab, [(:monday, Crowd { heard: [1, 2] })])
  tab.click("Pin this robot")
  tab
}

// A pose comes first, as few other edits change the face that the robot would have by now.
fn pose_and_make(tab: BrowserTab, look: Expression, change: Edit) {
  make(tab, :stock_pose, look: look)
  make(tab, change)
  leave_editor(tab)
}

fn outcome(tab: BrowserTab) -> List<Text> {
  week_shown(tab) + tab.texts(css(".moment, .remark, .caption, .report")) + [summary_shown(tab)]
}

test "however a story is edited, each word is said once, and it ends as if the edits had come first" {
  set_time_limit(600s)
  var rng = random.new(u64(each(0..3)))
  tab = open_for_last_visitor("during")
  kinds = Edit.all.filter(kind => not kind.replaces_robot() and kind != :pin)
  var edits = List<(Expression, Edit)>(), said = List<Text>(), in_caption = 0, ticks_waited = 0
  tab.click("Play")
  var now = 0, heights = heights_shown(tab)
  while now < 561 {
    (from, heights_before) = (now, copy heights)
    if rng.below(20) == 0 and edits.size < 30 {
      look = Expression.all[rng.below(Expression.all.size)]
      change = kinds[rng.below(kinds.size)]
      pose_and_make(tab, look, change)
      edits.push((look, change))
    }

    wait(40ms)
    (now, heights) = (tick_shown(tab), heights_shown(tab))
    if now == from { ticks_waited += 1 } else { expect now == from + 1 }
    for i, height in heights { expect (height - heights_before[i]).abs() <= 1 }

    // The story only ever waits for brows that are moving.
    expect now > from or heights != heights_before

    // The replay's row has the face that was on the stage as Noor looked up.
    if now is 94 | 225 | 388 | 521 {
      expect heights == heights_shown(tab, picture: ".moment.current button")
      expect tab.attribute(css(".remark"), "data-verdict")
        == tab.attribute(css(".moment.current"), "data-verdict")
    }

    words = tab.texts(css(".word:not(.unsaid)"))
    if words.size > in_caption { said.extend(words[in_caption..]) }
    in_caption = words.size
  }

  lines = visitors_on(:monday, first_seed)[0].script.lines
  expect said == lines.flat_map(line => words_of(line))
  expect tab.is_visible("Again") and ticks_waited > 0

  beforehand = open_for_last_visitor("before")
  for (look, change) in edits { pose_and_make(beforehand, look, change) }
  beforehand.click("Skip to the end")
  expect outcome(tab) == outcome(beforehand) and heights_shown(tab) == heights_shown(beforehand)
}
