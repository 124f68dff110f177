// The panel in which the robot is designed.
import icons { Icon }
import ../rules/design { max_moods }
import ../state/workshop
import ./diagram { Diagram }
import ./inspector { Inspector }

pub view Workbench() {
  <section class="panel" aria-label="The robot's mind">
    <header>
      <h2>"The robot's mind"</h2>
      <p class="count">"{workshop.design.moods.size} of {max_moods} moods"</p>
      <button
        class="ghost icon"
        aria-label="Undo"
        data-tip="Undo"
        disabled={not workshop.can_undo}
        on.click={workshop.step_back()}
      >
        <Icon name={icons.undo_2}/>
      </button>
      <button
        class="ghost icon"
        aria-label="Redo"
        data-tip="Redo"
        disabled={not workshop.can_redo}
        on.click={workshop.step_forward()}
      >
        <Icon name={icons.redo_2}/>
      </button>
      <button disabled={workshop.is_full} on.click={workshop.add_mood()}>
        <Icon name={icons.plus}/>"Add a mood"
      </button>
    </header>
    <Diagram/>
    <Inspector key={workshop.selected} id={workshop.selected}/>
  </section>
}
