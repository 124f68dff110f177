import ../helpers/robots { mood_with }
import ./design
import ./face { Face }
import ./starter { starter_design }

test "a stock pose replaces each name that a new mood is given, and no other" (ending: Text) {
  var design = starter_design(), given = List<Name>()
  while design.moods.size < 8 {
    name = name_for_new_mood(design)
    expect name_after_posing(design, name, :sorry) == "Sorry"
    given.push(name)
    _ = design.add(mood_with(Face {}, name: name))
  }

  // Only a space and a number could have come from the page.
  typed: Name = "{each(given)}{each("!", "s", " x")}{ending.first_bytes(2)}"
  expect name_after_posing(design, typed, :sorry) == typed
}
