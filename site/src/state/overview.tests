// These compare the week with the replay, both as the page shows them.
import random { Rng }
import test_tabs { BrowserTab, css, open_tab }
import ../helpers/robots { stock_robot }
import ../helpers/saves { Crowd, install, install_crowds }
import ../helpers/screen { choose_visitor, open_day, slow_turns_shown, summary_shown, week_shown }
import ../rules/cue { Cue }
import ../rules/design { Design, Exit, Mood }
import ../rules/face
import ../rules/posing { Motor, raised }
import ../stories/week { Day }

with test_tabs

// The stock robot, with some brows moved and a few arrows astray.
fn any_robot(edit rng: Rng) -> Design {
  var robot = stock_robot()
  for _ in 0..12 {
    id = rng.below(7)
    motor = Motor { place: face.Place.all[rng.below(3)], end: posing.End.all[rng.below(2)] }
    mood = copy robot.mood(id)
    robot.revise(id, Mood { ..mood, pose: raised(mood.pose, [motor], rng.below(81) - 40, true) })
  }

  for _ in 0..3 {
    robot.connect(Exit { from: rng.below(7), cue: Cue.all[rng.below(6)] }, rng.below(7))
  }

  robot
}

// Gives each day a new crowd, and leaves about a third of the visitors waiting.
fn hear_some(tab: BrowserTab, edit rng: Rng) {
  var crowds = List<(Day, Crowd)>()
  for day in workdays {
    var heard = List<Int>()
    for index in 0..3 {
      if rng.chance(0.7) { heard.push(index) }
    }

    crowds.push((day, Crowd { seed: u32(rng.below(1000)), heard }))
  }

  install_crowds(tab, crowds)
}

// One story's replay, which is empty for a visitor who is waiting.
data Replay { name: Text, verdicts: List<Text>, advice: List<Text>, pinned: List<Text> }

fn read_replays(tab: BrowserTab) -> List<Replay> {
  var replays = List<Replay>()
  for day in workdays {
    open_day(tab, day)
    for index, name in tab.texts(css(".who")) {
      choose_visitor(tab, index)
      replays.push(Replay {
        name,
        verdicts: tab.texts(css(".verdict")),
        advice: tab.texts(css(".advice")),
        pinned: tab.texts(css(".pinned b")),
      })
    }
  }

  replays
}

table points_for(verdict: Str) -> Int {
  "Touched" => 2
  "Nearly"  => 1
  "Puzzled" => 0
  else      => -2
}

fn slow_turns_from(replays: [Replay]) -> List<Text> {
  var losses = Map<Text, List<Int>>()
  for replay in replays {
    for i, verdict in replay.verdicts.filter(it => it != "Touched") {
      (_, some(from)) = replay.advice[i].cut_text("late, coming from “") else continue
      to = replay.advice[i].replace("“", "").cut_text("”").0
      losses.get_or_insert("{from.replace("”.", "")} to {to}", []).push(2 - points_for(verdict))
    }
  }

  losses
    .map((moods, lost) => (Text(moods), lost.size, lost.sum()))
    .sorted_by(row => -row.2)
    .map(((moods, glances, lost)) => {
      "{moods}: {glances.with_noun("glance", "glances")}, {lost.with_noun("point", "points")} lost"
    })
}

fn stars_shown(tab: BrowserTab) -> Int { tab.count(css(".days .earned")) }

test "every mark, flag, count and slow turn agrees with the two robots' replays" {
  set_time_limit(120s)
  var rng = random.new(u64(each(0..3)))
  tab = open_tab("/")
  install(tab, any_robot(edit rng))
  tab.click("Pin this robot")
  hear_some(tab, edit rng)
  (before, stars_before) = (read_replays(tab), stars_shown(tab))
  install(tab, any_robot(edit rng))
  after = read_replays(tab)

  expect week_shown(tab) == after.map(replay => {
    letters = replay.verdicts.map(verdict => Text(verdict[..1])).join(" ")
    "{replay.name} {if letters.is_empty() { Text("waiting") } else { letters }}"
  })

  expect slow_turns_shown(tab) == slow_turns_from(after)

  var better = 0, worse = 0
  for story, replay in after {
    var differing = List<Text>()
    for line, verdict in replay.verdicts {
      pinned = before[story].verdicts[line]
      if verdict == pinned { continue }
      is_better = points_for(verdict) > points_for(pinned)
      if is_better { better += 1 } else { worse += 1 }
      flag = css("#mark-{workdays[story / 3].name}-{story % 3}-{line} .flag")
      expect tab.attribute(flag, "data-flag") == if is_better { "better" } else { "worse" }
      differing.push(pinned)
    }

    expect replay.pinned == differing
  }

  expect better > 0 and worse > 0 and tab.count(css(".mark .flag")) == better + worse
  expect summary_shown(tab)
    == "{better} better, {worse} worse. Stars: {stars_before} pinned, {stars_shown(tab)} now."
}
