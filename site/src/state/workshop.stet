// The edits that the player can make to the design, and the mood that's selected for them. Each
// edit goes through history.stet, which saves it and can undo it.
import unicode
import widgets/toasts
import ../rules/design { Design, Exit, Mood, MoodId, Name, Spot, max_moods }
import ../rules/expression { Expression }
import ../rules/face { Face }
import ../rules/layout { point_at }
import ../rules/names { name_after_posing, name_for_new_mood }
import ../rules/placement { free_spot }
import ../rules/starter { starter_design }
import ./earlier
import ./history { Burst, change }

var chosen: MoodId = 1

// How often this tab has replaced the design as a whole.
pub var replacements = 0

pub live design = history.present
pub live selected = if @design.moods.has(@chosen) { @chosen } else { @design.start }
pub live is_full = @design.moods.size == max_moods

// If storage is full, the save stays unreadable even after the robot has been changed.
pub live is_starter_standing_in = history.is_unreadable and @design == starter_design()

pub fn select(id: MoodId) { @chosen = id }

// Adds a mood at a spot of its own, or else a free one, and aims an arrow at it if one is given.
pub fn add_mood(spot: Spot? = none, arrow: Exit? = none) {
  mood = Mood {
    name: name_for_new_mood(@design),
    pose: Face {},
    spot: spot else free_spot(@design),
  }

  change(it => {
    id = it.add(mood) else return
    if arrow is some(exit) { it.connect(exit, id) }
    select(id)
  })
}

fn revise(id: MoodId, make_change: fn(edit Mood), part_of: Burst? = none) {
  var mood = copy (@design.moods.get(id) else return)
  make_change(edit mood)
  change(it => it.revise(id, mood), part_of: part_of)
}

// A mood has to have a name, so a blank puts back its `former` one. That happens at once, since a
// field that goes with its mood or its page is never told that it has been left.
pub fn rename(id: MoodId, typed: Str, former: Name) {
  trimmed = unicode.trim(typed)
  name = if trimmed.is_empty() { former } else { Name.of(trimmed) else return }
  revise(id, mood => mood.name = name, part_of: :renaming(id))
}

pub fn set_pose(id: MoodId, pose: Face) {
  revise(id, mood => mood.pose = pose, part_of: :posing(id))
}

pub fn use_stock_pose(id: MoodId, expression: Expression) {
  revise(id, mood => {
    mood.pose = expression.stock_pose()
    mood.name = name_after_posing(@design, mood.name, expression)
  })
}

pub fn move_mood(id: MoodId, spot: Spot) { revise(id, mood => mood.spot = spot) }

pub fn nudge_mood(id: MoodId, dx: F64, dy: F64) {
  revise(
    id,
    mood => mood.spot = point_at(mood.spot).shifted(dx, dy).nearest_spot(),
    part_of: :moving(id),
  )
}

pub fn remove_mood(id: MoodId) { change(it => it.remove(id)) }

pub fn connect(exit: Exit, to: MoodId) { change(it => it.connect(exit, to)) }

pub fn start_in(id: MoodId) { change(it => it.start_in(id)) }

pub fn replace_with(other: Design) {
  if @design == other { return }
  if not earlier.add(@design) {
    toasts.show("There's no room to keep your robot, so it hasn't been replaced.", kind: :error)
    return
  }

  change(it => it = other)
  @replacements += 1
}
