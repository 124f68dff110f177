// The robot that's pinned to compare with. It's saved apart from the design, so nothing that
// changes or shares the design touches it.
import json
import storage
import widgets/toasts
import ../rules/design { Design }
import ../rules/starter { starter_design }
import ./earlier
import ./workshop

const key = "pin"

// This is only read. A slot goes on showing a value that it couldn't save, and a pin mustn't show
// unless it will outlast a reload.
live store = storage.slot(key, starter_design())

pub live robot = @store.found
pub live is_unreadable = @store.is_unreadable

pub fn pin_design() {
  if not replace_pin(workshop.design) {
    toasts.show(
      "There's no room to keep another robot, so this one hasn't been pinned.",
      kind: :error,
    )
  }
}

pub fn unpin() {
  if not replace_pin(none) {
    toasts.show("There's no room to keep the pinned robot, so it's still pinned.", kind: :error)
  }
}

pub fn go_back() {
  if @robot is some(pinned) { workshop.replace_with(pinned) }
}

// Returns false, and leaves the pin as it was, if there's no room.
fn replace_pin(next: Design?) -> Bool {
  // Another tab may have pinned a robot that this one hasn't heard of.
  @store.read_again()
  if @robot == next and not @is_unreadable { return true }
  if @robot is some(outgoing) and not earlier.add(outgoing) { return false }

  // A slot sets a damaged save aside in the same way.
  if @is_unreadable {
    _ = Storage.set(:local, "{key}.unread", Storage.get(:local, key))
  }

  Storage.set(:local, key, next.map(it => json.encode(it)))
}
