// The controls for the pin.
import icons { Icon }
import ../state/pin
import ./notice { Notice }

pub view Pinboard() {
  <div class="pinboard" role="group" aria-label="The pin" tabindex="-1">
    if pin.is_unreadable {
      <Notice>"Your pinned robot couldn't be read, so nothing is pinned."</Notice>
    } else if pin.robot is none {
      <p class="invitation">"Pin a copy, to see what your edits do to the week."</p>
    }

    // Pin this robot comes last, so that the others don't appear under a second click.
    <div class="buttons">
      if pin.robot is not none {
        <button class="ghost small" on.click={pin.go_back()}>"Back to pinned"</button>
        <button class="ghost small" on.click={pin.unpin()}>"Unpin"</button>
      }
      <button class="small" on.click={pin.pin_design()}>
        <Icon name={icons.pin}/>"Pin this robot"
      </button>
    </div>
  </div>
}
