// The keyboard shortcuts.
import widgets/shortcuts
import ./dragging
import ./editor
import ./playback

pub table Command | label: Str          | keys: Str {
  play            | "Play or pause"     | "p"
  previous_frame  | "Previous frame"    | "left"
  next_frame      | "Next frame"        | "right"
  previous_key    | "Previous key pose" | "j"
  next_key        | "Next key pose"     | "k"
  undo            | "Undo"              | "mod+z"
  redo            | "Redo"              | "mod+shift+z"
  cancel          | "Abandon a drag"    | "escape"
}

pub const all: List<shortcuts.Command<Command>> =
  Command.all.map(id => shortcuts.Command { id, label: id.label, keys: id.keys })

var listener = shortcuts.Listener()

pub fn hear(event: KeyEvent) {
  keys = shortcuts.keys_of(event) else return

  // The listener would leave these two to the browser in a text field.
  is_undoing = keys == Command.undo.keys or keys == Command.redo.keys
  heard = KeyEvent { ..event, in_text_field: event.in_text_field and not is_undoing }
  if @listener.press(heard, all) is some(command) { run(command) }
}

fn run(command: Command) {
  now = playback.playhead
  key_frames = editor.exercise.keys.map(it => it.frame)
  match command {
    :play => if not dragging.is_under_way { playback.toggle() }
    :previous_frame => playback.go_to(now - 1)
    :next_frame => playback.go_to(now + 1)
    :previous_key => playback.go_to(key_frames.last_where(frame => frame < now) else now)
    :next_key => playback.go_to(key_frames.first_where(frame => frame > now) else now)
    :undo => editor.step_back()
    :redo => editor.step_forward()
    :cancel => dragging.cancel()
  }
}
