// The instructions.
import icons { Icon }
import widgets/dialog
import widgets/shortcuts
import ../art/head { Badge, badge_box }
import ../rules/expression { Expression, convincing }
import ../rules/face { motor_speed, reach, ticks_per_second }
import ../rules/feeling { Verdict }
import ../rules/rating { star_marks }
import ../rules/starter { starter_design }
import ../state/keys
import ../state/workshop
import ./cues { Vocabulary }

const sweep_seconds = 2 * reach / (motor_speed * ticks_per_second)

pub view Help(on.close) {
  <dialog.Dialog class="help" aria-label="How to play" on.close={on.close()}>
    <header>
      <h2>"How to play"</h2>
      <button class="ghost icon" aria-label="Close" on.click={on.close()}>
        <Icon name={icons.x}/>
      </button>
    </header>
    <p>
      "The robot is always in one mood. When it hears a cue that has an arrow from that mood, it "
      "follows the arrow, and its eyebrows set off for the new mood's pose. They take "
      "{sweep_seconds} seconds to go from top to bottom. Visitors see only the eyebrows."
    </p>
    <p>
      <b>"You can edit while you listen."</b>
      " The story plays on with the robot as it now is. If the brows need time to catch up with an "
      "edit, the visitor waits for them before looking up. Replacing the whole robot pauses the "
      "story, and so does changing it in another tab."
    </p>
    <h3>"What visitors see"</h3>
    <ul class="gallery">
      for expression in Expression.all { <Example expression={expression}/> }
    </ul>
    <p>
      "They see whichever look is strongest, and it convinces them at {convincing}. The stock poses "
      "are overacted, so they're slow to get out of. A good pose is just convincing enough, and "
      "leans toward whatever is likely to come next."
    </p>
    <h3>"What the robot hears"</h3>
    <Vocabulary/>
    <h3>"Stars"</h3>
    <p>
      "After each sentence, the visitor looks up and compares the face with their story so far: "
      {Verdict.all.map(verdict => "{verdict.label} scores {verdict.points}").join(", ")}
      ". A day earns its stars at {star_marks.map(mark => "{mark}%").join(", ")} of the points, but "
      "only one if anybody was hurt. One robot has to get through the whole week."
    </p>
    <h3>"The week"</h3>
    <p>
      "Each story that you've heard to the end has a mark for every sentence, with the first letter "
      "of its verdict. Choose a mark to go to that glance. From a keyboard, Tab goes from story to "
      "story, and the left and right arrows go along one."
    </p>
    <p>
      <b>"Slow turns"</b>
      " are the changes of mood that the brows were late for, with the points that "
      "each lost against Touched. Choose one to see its first glance, with the mood that was left "
      "ready to pose."
    </p>
    <h3>"The pin"</h3>
    <p>
      <b>"Pin this robot"</b>
      " keeps a copy to compare with. As you edit, ▲ flags each verdict that's "
      "better than the copy's, and ▼ each that's worse. The summary over the brows counts them, and "
      "the replay shows both faces. "
      <b>"Back to pinned"</b>
      " replaces your robot with the copy, and "
      <b>"Unpin"</b>" ends the comparison. A robot that stops being pinned is kept under Earlier "
      "robots until you remove it, unless it's the starter, which a reset brings back."
    </p>
    <h3>"Keys"</h3>
    <shortcuts.Sheet commands={keys.commands}/>
    <footer>
      <button
        class="ghost"
        on.click={
          workshop.replace_with(starter_design())
          on.close()
        }
      >
        "Reset the robot"
      </button>
      <button class="primary" on.click={on.close()}>"Back to work"</button>
    </footer>
  </dialog.Dialog>
}

view Example(expression: Expression) {
  <li>
    <svg viewBox={badge_box} aria-hidden="true"><Badge shown={expression.stock_pose()}/></svg>
    <span><b>{expression.title()}</b><small>{expression.how}</small></span>
  </li>
}
