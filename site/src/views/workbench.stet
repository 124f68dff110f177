// The panel in which the robot is designed.
import icons { Icon }
import ../rules/design { max_moods }
import ../state/dragging
import ../state/history
import ../state/workshop
import ./diagram { Diagram }
import ./inspector { Inspector }
import ./pinboard { Pinboard }

pub view Workbench() {
  <section class="panel" aria-label="The robot's mind">
    <header>
      <h2>"The robot's mind"</h2>
      <p class="count">"{workshop.design.moods.size} of {max_moods} moods"</p>
      <button
        class="ghost icon"
        aria-label="Undo"
        data-tip="Undo"
        disabled={not history.can_undo}
        on.click={history.step_back()}
      >
        <Icon name={icons.undo_2}/>
      </button>
      <button
        class="ghost icon"
        aria-label="Redo"
        data-tip="Redo"
        disabled={not history.can_redo}
        on.click={history.step_forward()}
      >
        <Icon name={icons.redo_2}/>
      </button>
      <button disabled={workshop.is_full} on.click={workshop.add_mood()}>
        <Icon name={icons.plus}/>"Add a mood"
      </button>
    </header>
    <Diagram/>
    <p class="hint">{hint()}</p>
    <div><Pinboard/><Inspector key={workshop.selected} id={workshop.selected}/></div>
  </section>
}

// Says how to draw an arrow, or what letting go of the cue that's being carried would do.
fn hint() -> Text {
  (exit, _) = dragging.carried
    else return "Drag a cue from under a mood to draw an arrow: to another mood, or to a free space for a new one."
  match dragging.landing else :nowhere {
    :on_mood(id) if id == exit.from => "Let go to have no arrow for {exit.cue.label}."
    :on_mood(id) => "Let go, and {exit.cue.label} will lead to “{workshop.design.mood(id).name}”."
    :new_mood(_) if not workshop.is_full => "Let go, and {exit.cue.label} will lead to a new mood."
    else => "Carry {exit.cue.label} to the mood that it should lead to."
  }
}
