// Passes a design to someone else in a link. It's in the fragment, so no server ever sees it.
import browser
import codec
import json
import router
import widgets/dialog
import widgets/toasts
import ../rules/design { Design }
import ./workshop

const prefix = "robot="

fn encode(shared: Design) -> Text { codec.base64_url(json.encode(shared)) }

// Reading checks the design's rules, so a link that has been tampered with can't break them.
fn decode(code: Str) -> Design? {
  bytes = try codec.from_base64_exact(code, codec.base64_url_safe)
  json.try_decode<Design>(try bytes.utf8())
}

pub action copy_link() {
  skip if running

  link = "{window.location.href.cut('#').0}#{prefix}{encode(workshop.design)}"
  if await Clipboard.write(link) {
    toasts.show("Copied a link to your robot.", kind: :success)
  } else {
    toasts.show("This browser wouldn't copy the link.", kind: :error)
  }
}

task open_link {
  restart on router.fragment()

  fragment = router.fragment()
  code = fragment.strip_prefix(prefix) else return
  if decode(code) is some(shared) {
    detail = "It will take the place of yours. Any work of yours is kept under “Earlier robots”."
    if await dialog.confirm("Try the robot in this link?", detail: detail, accept: "Try it") {
      workshop.replace_with(shared)
    }
  } else {
    toasts.show("The robot in that link is damaged, so yours is still here.", kind: :error)
  }

  // Otherwise a reload would ask again. The page may be in any folder, so only the fragment goes.
  if Href.on_this_site(router.url.cut('#').0) is some(home) { router.replace(home) }
}
