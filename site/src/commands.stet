// The keys that work anywhere on the page.
import widgets/shortcuts { Command }
import ./desk
import ./editing
import ./playback
import ./timeline

pub type Action = play | remove | cancel | zoom_in | zoom_out | undo | redo

// As a constant, its keys' spelling would have to be proved for the claims in app.stet.
pub live all: List<Command<Action>> = [
  Command { id: :play, label: "Play or pause", keys: "p" },
  Command { id: :remove, label: "Delete the selected visit", keys: "delete" },
  Command { id: :cancel, label: "Cancel a drag, or clear the selection", keys: "escape" },
  Command { id: :zoom_in, label: "Zoom in", keys: "=" },
  Command { id: :zoom_out, label: "Zoom out", keys: "-" },
  Command { id: :undo, label: "Undo", keys: "mod+z" },
  Command { id: :redo, label: "Redo", keys: "mod+shift+z" },
]

pub fn run(action: Action) {
  match action {
    :play => playback.toggle()
    :remove => editing.remove()
    :cancel => if editing.is_dragging { editing.cancel_drag() } else { editing.select(none) }
    :zoom_in => timeline.zoom_in()
    :zoom_out => timeline.zoom_out()
    :undo => desk.step_back()
    :redo => desk.step_forward()
  }
}
