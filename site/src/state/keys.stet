// The page's keyboard shortcuts.
import widgets/shortcuts { Command }
import ./dragging
import ./history
import ./theater

pub type Action = play | undo | redo | let_go

pub const commands: List<Command<Action>> = [
  Command { id: :play, label: "Play or pause", keys: "p" },
  Command { id: :undo, label: "Undo", keys: "mod+z" },
  Command { id: :redo, label: "Redo", keys: "mod+shift+z" },
  Command { id: :let_go, label: "Call off a drag", keys: "escape" },
]

var listener = shortcuts.Listener()

pub fn press(event: KeyEvent) {
  wanted = @listener.press(event, commands) else return
  match wanted {
    :play => theater.play_or_pause()
    :undo => history.step_back()
    :redo => history.step_forward()
    :let_go => dragging.cancel()
  }
}
