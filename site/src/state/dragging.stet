// Dragging on the diagram. Nothing changes in the design until the thing that's held is let go.
import widgets/toasts
import ../rules/design { Design, Exit, Mood, MoodId, Spot, max_moods }
import ../rules/layout { Point, mood_under, point_at }
import ../rules/placement { is_well_clear }
import ./workshop

// A press that travels less than this is a click.
const click_slop = 6.0

pub type Grip = mood(MoodId) | token(Exit)
data Drag { grip: Grip, pointer: Int, from: Point, at: Point, has_moved: Bool = false }

// What letting go of a cue would do.
pub type Landing = on_mood(MoodId) | new_mood(Spot) | nowhere

var drag: Drag? = none

pub live is_holding = @drag is not none

// The cue that's being carried, and where it is.
pub live carried: (Exit, Point)? = match @drag {
  some(Drag { grip: :token(exit), at, has_moved: true, .. }) => (exit, at)
  else => none
}

pub live landing = @carried.map(((exit, at)) => landing_at(workshop.design, exit, at))

// The design as the diagram should draw it, with a dragged mood under the pointer.
pub live preview = with_drag(workshop.design, @drag)

fn with_drag(take shown: Design, held: Drag?) -> Design {
  some(Drag { grip: :mood(id), from, at, has_moved: true, .. }) = held else return shown
  mood = shown.moods.get(id) else return shown
  spot = point_at(mood.spot).shifted(at.x - from.x, at.y - from.y).nearest_spot()
  shown.revise(id, Mood { ..mood, spot })
  shown
}

fn landing_at(shown: Design, exit: Exit, at: Point) -> Landing {
  if mood_under(shown, at) is some(id) { return :on_mood(id) }
  source = shown.moods.get(exit.from) else return :nowhere
  if layout.is_in_tray(source.spot, at) { return :on_mood(exit.from) }
  if at.is_on_board() and is_well_clear(shown, at.nearest_spot()) {
    :new_mood(at.nearest_spot())
  } else {
    :nowhere
  }
}

// Undo, or another tab, may take away what's being held.
task let_go_at_changes {
  restart on workshop.design

  cancel()
}

pub fn grab(grip: Grip, pointer: Int, at: Point) {
  if @drag is some(held) and held.pointer != pointer { return }
  @drag = Drag { grip, pointer, from: at, at }
  workshop.select(match grip {
    :mood(id) => id
    :token(exit) => exit.from
  })
}

pub fn move(pointer: Int, at: Point) {
  if edit @drag is some(held) and held.pointer == pointer {
    held.at = at
    held.has_moved = held.has_moved or at.distance_to(held.from) > click_slop
  }
}

pub fn release(pointer: Int) {
  held = copy (@drag else return)
  if held.pointer != pointer { return }
  match held.grip {
    :mood(id) => if @preview.moods.get(id) is some(mood) { workshop.move_mood(id, mood.spot) }
    :token(exit) => land(exit, @landing else :nowhere)
  }

  cancel()
}

fn land(exit: Exit, place: Landing) {
  match place {
    :on_mood(id) => workshop.connect(exit, id)
    :new_mood(_) if workshop.is_full =>
      toasts.show("The robot only has room for {max_moods} moods.")
    :new_mood(spot) => workshop.add_mood(spot: spot, arrow: exit)
    :nowhere => {}
  }
}

pub fn cancel() { @drag = none }
