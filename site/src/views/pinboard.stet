// The controls for the pin, and how the design compares with it.
import icons { Icon }
import ../state/diary
import ../state/overview
import ../state/pin
import ./notice { Notice }

pub view Pinboard() {
  <div class="pinboard" role="group" aria-label="The pin" tabindex="-1">
    if pin.is_unreadable {
      <Notice>"Your pinned robot couldn't be read, so nothing is pinned."</Notice>
    } else if overview.pinned_stars is some(stars) {
      <p class="summary" role="status">
        <b class.gained={overview.changes.better > 0}>"{overview.changes.better} better"</b>", "
        <b class.lost={overview.changes.worse > 0}>"{overview.changes.worse} worse"</b>". "
        "Stars: {stars} pinned, {diary.total_stars} now."
      </p>
    } else {
      <p class="invitation">"Pin a copy, to see what your edits do to the week."</p>
    }

    // Pin this robot comes last, so that the others don't appear under a second click.
    <div class="buttons">
      if pin.robot is not none {
        <button class="ghost small" on.click={pin.go_back()}>"Back to pinned"</button>
        <button class="ghost small" on.click={pin.unpin()}>"Unpin"</button>
      }
      <button class="small" on.click={pin.pin_design()}>
        <Icon name={icons.pin}/>"Pin this robot"
      </button>
    </div>
  </div>
}
