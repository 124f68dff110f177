// The robots that have been replaced or unpinned.
import widgets/dialog
import ../rules/design { Design }
import ../state/diary
import ../state/earlier
import ../state/workshop
import ./notice { Notice }

pub view EarlierRobots() {
  if earlier.is_unreadable { <Notice>"Your earlier robots couldn't be read."</Notice> }
  if not earlier.robots.is_empty() {
    <section class="panel earlier" aria-label="Earlier robots">
      <h2>"Earlier robots"</h2>
      <ol tabindex="-1">
        for i, robot in earlier.robots key i { <EarlierRobot robot={robot}/> }
      </ol>
    </section>
  }
}

view EarlierRobot(robot: Design) {
  live names = robot.moods.values().map(mood => Text(mood.name)).join(", ")
  live stars = diary.stars_for(robot).with_noun("star", "stars")
  live facts = "{robot.arrows.size.with_noun("arrow", "arrows")} · {@stars}"

  <li>
    <span>{@names} <small>" · {@facts}"</small></span>
    <button class="small" aria-label="Bring back {@names}" on.click={workshop.replace_with(robot)}>
      "Bring back"
    </button>
    <button
      class="ghost small"
      aria-label="Remove {@names}"
      on.click={ask_to_remove(robot, "{@names} · {@facts}")}
    >
      "Remove"
    </button>
  </li>
}

action ask_to_remove(robot: Design, description: Text) {
  skip if running

  (question, detail) = ("Remove this earlier robot?", "{description}. This can't be undone.")
  if await dialog.confirm(question, detail: detail, accept: "Remove", is_destructive: true) {
    earlier.remove(robot)
  }
}
