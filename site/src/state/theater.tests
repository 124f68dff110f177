import random { Rng }
import test_tabs { css, open_tab, wait }
import ../helpers/edits { Edit, leave_editor, make }
import ../helpers/robots { heights_of }
import ../helpers/saves { saved_design }
import ../helpers/screen {
  brow_ends, chest, choose_visitor, heights_shown, open_day, story_field, teach_sorrow, tick_shown,
  time_slider,
}
import ../rules/rating { Percent }
import ../stories/visitors { first_seed, visitors_on }

with test_tabs

test "a paused story stays where it is" {
  tab = open_tab("/")
  tab.click("Play")
  wait(1s)
  tab.click("Pause")
  wait(10s)
  expect tab.texts(css(".caption")) == ["Wonderful news:"]
}

test "the brows on the stage go no faster than their motors, even across a pause" {
  set_time_limit(120s)
  tab = open_tab("/")
  teach_sorrow(tab)
  tab.type(time_slider, "270")
  tab.click("Play")
  var before = brow_ends(tab)
  for tick in 0..40 {
    if tick == 20 {
      tab.click("Pause")
      wait(5s)
      tab.click("Play")
    }

    wait(40ms)
    after = brow_ends(tab)
    for i in 0..6 { expect (after[i] - before[i]).abs() < 0.441 }
    before = after
  }

  // "Died" comes at tick 278, so by tick 310 every end has come down 33 steps of 0.44.
  expect before == [-66.68, -75.48, -75.48, -75.48, -75.48, -66.68]
}

test "a story stops at its end, and can be played again" {
  tab = open_tab("/")
  tab.click("Play")
  wait(30s)
  expect tick_shown(tab) == 561
  tab.click("Again")
  wait(1s)
  expect tick_shown(tab) == 25
}

test "pressing Play and Pause in a hurry doesn't hurry the story" {
  tab = open_tab("/")
  for _ in 0..21 { tab.press("p") }
  wait(1s)
  expect tick_shown(tab) == 25
}

test "a long story keeps to 25 ticks a second from start to finish" {
  set_time_limit(120s)
  tab = open_tab("/")
  open_day(tab, :saturday)
  end = visitors_on(:saturday, first_seed)[0].script.sounds.size - 1
  tab.click("Play")
  for second in 1..=end / 25 + 1 {
    wait(1s)
    expect tick_shown(tab) == min(25 * second, end)
  }
}

test "rewriting Sunday's story, or going to another day, stops the story and rewinds it" {
  tab = open_tab("/")
  open_day(tab, :sunday)
  tab.click("Play")
  wait(3s)
  if each(false, true) { tab.paste(story_field, "He died.") } else { open_day(tab, :monday) }

  wait(1s)
  expect tick_shown(tab) == 0 and tab.is_visible("Play")
}

test "a visitor has been heard at their last tick, and not before" {
  tab = open_tab("/")
  tab.type(time_slider, "560")
  expect tab.texts(css(".standing"))[0] == "waiting"
  tab.type(time_slider, "561")
  expect tab.texts(css(".standing"))[0] == "0%"
}

type Step =
  | play_or_pause
  | watch(ticks: Int)
  | seek(Percent)
  | next_visitor
  | change(Edit)
  | change_elsewhere(Edit)

// Whether a step stops the story, if it changes the robot.
fn stops_the_story(step: Step) -> Bool {
  step is :change_elsewhere(_) or (step is :change(kind) and kind.replaces_robot())
}

// Many steps stop the story, so it's often started again.
fn any_step(edit rng: Rng) -> Step {
  change = Edit.all[rng.below(Edit.all.size)]
  match rng.below(16) {
    0..=3 => :play_or_pause
    4 | 5 => :watch(1)
    6 | 7 => :watch(rng.below(200))
    8 => :seek(rng.below(101))
    9 => :next_visitor
    10..=13 => :change(change)
    14 => :change(:stock_pose)
    else => :change_elsewhere(change)
  }
}

// What the stage should be showing.
data Model { visitor_index: Int = 0, tick: Int = 0, is_playing: Bool = true, heights: List<Int> }

// Each end goes a step toward the replay's. A glance, or the end, comes only once they're all
// there.
fn Model.play_a_tick(edit self, replayed: Visit) {
  (next, end) = (@tick + 1, replayed.frames.size - 1)
  wanted = heights_of(replayed.frames[next].face)
  for i in 0..6 { @heights[i] += (wanted[i] - @heights[i]).clamp(-1, 1) }
  is_looked_at = next == end or replayed.script.lines.any(line => line.glance == next)
  if @heights == wanted or not is_looked_at { @tick = next }
  if @tick == end { @is_playing = false }
}

// Opening the page costs more than a step does, so this has a few long sessions.
test "whatever the player does, the stage shows the proved visit or catches up, and no brow jumps" {
  set_time_limit(120s)
  var rng = random.new(u64(each(0..4)))
  (tab, other) = (open_tab("/"), open_tab("/"))
  scripts = visitors_on(:monday, first_seed).map(visitor => visitor.script)
  var model = Model { heights: heights_shown(tab) }
  tab.click("Play")
  for _ in 0..120 {
    (before, design_before, heights_before) = (copy model, saved_design(tab), heights_shown(tab))
    end = scripts[model.visitor_index].sounds.size - 1
    step = any_step(edit rng)
    var ticks_passed = 0
    match step {
      :play_or_pause => {
        tab.click(css(".play"))
        model.is_playing = not model.is_playing
        if model.tick == end { model.tick = 0 }
      }
      :watch(ticks) => {
        leave_editor(tab)
        wait(40ms * ticks)
        ticks_passed = ticks
        replayed = Visit(design_before, scripts[model.visitor_index])
        for _ in 0..ticks {
          if model.is_playing { model.play_a_tick(replayed) }
        }
      }
      :seek(percent) => {
        wanted = end * percent / 100
        if wanted == model.tick { continue }
        tab.type(time_slider, "{wanted}")
        model = Model { ..model, tick: wanted, is_playing: false }
      }
      :next_visitor => {
        model = Model {
          ..model,
          visitor_index: (model.visitor_index + 1) % 3,
          tick: 0,
          is_playing: false,
        }

        choose_visitor(tab, model.visitor_index)
      }
      :change(change) => make(tab, change)
      :change_elsewhere(change) => make(other, change)
    }

    design = saved_design(tab)
    if design != design_before and stops_the_story(step) { model.is_playing = false }

    expect (tick_shown(tab), tab.is_visible("Pause")) == (model.tick, model.is_playing)

    robot = Visit(design, scripts[model.visitor_index]).frames[model.tick]
    has_jumped = step is :seek(_) | :next_visitor
      or (step == :play_or_pause and before.tick == end)
      or (design != design_before and not model.is_playing)
    if has_jumped { model.heights = heights_of(robot.face) }
    heights = heights_shown(tab)
    expect heights == model.heights
    name = design.mood(robot.mood).name
    expect tab.texts(css(".mood.active .name")) == [name] and chest(tab) == name

    if before.is_playing and model.is_playing {
      for i, height in heights { expect (height - heights_before[i]).abs() <= ticks_passed }
    }
  }
}
