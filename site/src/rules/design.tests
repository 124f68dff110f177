import ../helpers/robots { mood_with, robot_of }

fn named(name: Name) -> Mood { mood_with(Face {}, name: name) }

// Calm goes to Glad at good news, Glad to Sad at a loss, and Sad back to Calm at a pause.
fn triangle() -> Design {
  var design = robot_of([named("Calm"), named("Glad"), named("Sad")])
  design.connect(Exit { from: 0, cue: :good_news }, 1)
  design.connect(Exit { from: 1, cue: :loss }, 2)
  design.connect(Exit { from: 2, cue: :pause }, 0)
  design
}

test "a second arrow for a cue replaces the first" {
  var design = triangle()
  design.connect(Exit { from: 0, cue: :good_news }, 2)
  expect design.follow(0, :good_news) == 2 and design.arrows.size == 3
}

test "removing a mood takes its arrows, and a new mood in its socket doesn't inherit them" {
  var design = triangle()
  design.remove(1)
  expect design.add(named("New")) == 1
  expect design.arrows.keys() == [Exit { from: 2, cue: :pause }]
}

test "there's room for eight moods" {
  var design = triangle()
  for id in 3..8 { expect design.add(named("More")) == id }
  expect design.add(named("Too many")) is none
}

test "a saved design reads back, unless it has been made to break the rules" {
  saved = json.encode(triangle())
  expect json.try_decode<Design>(saved) == triangle()
  expect json.try_decode<Design>(saved.replace(`"start":0`, `"start":5`)) is none
  expect json.try_decode<Design>(saved.replace(`"loss"},2`, `"loss"},7`)) is none
  expect json.try_decode<Design>(saved.replace(`"from":2,"cue":"pause"`, `"from":1,"cue":"loss"`))
    is none
}

test "a saved design is refused for any other thing that no edit could have made" {
  saved = json.encode(triangle())
  (sound, broken) = each(
    (`"from":2,"cue":"pause"`, `"from":6,"cue":"pause"`),
    (`"pause"},0`, `"pause"},2`),
    (`"cue":"pause"`, `"cue":"sneeze"`),
    (`"left":0`, `"left":101`),
    (`"x":0`, `"x":801`),
    (`"Calm"`, `""`),
    (`"Calm"`, `"Fifteen letters"`),
  )

  expect saved.contains(sound)
  expect json.try_decode<Design>(saved.replace(sound, broken)) is none
}
