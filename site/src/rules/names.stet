// Names for moods that the player hasn't named.
import ./design { Design, Name }
import ./expression { Expression }

const placeholder = "New mood"

// "Sorry", or "Sorry 2" if that's taken, and so on.
fn unused(design: Design, wanted: Str) -> Name {
  var name = Text(wanted), number = 1
  while design.moods.any((_, mood) => mood.name == name) {
    number += 1
    name = "{wanted} {number}"
  }

  name
}

pub fn name_for_new_mood(design: Design) -> Name { unused(design, placeholder) }

// A new mood takes its name from the first stock pose that it's given.
pub fn name_after_posing(design: Design, name: Name, expression: Expression) -> Name {
  is_unnamed =
    name == placeholder or name.strip_prefix("{placeholder} ")?.parse_digits(10) is not none
  if is_unnamed { unused(design, expression.title()) } else { name }
}
