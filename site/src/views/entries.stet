// What's typed in a field counts once the entry is finished, by Enter or by leaving the field. This
// finishes it where the browser wouldn't, or wouldn't soon enough.
import browser
import ../editor
import ../rules/exercise { retimed }
import ../rules/timeline { FrameNumber }

pub fn focused_field() -> HTMLInputElement? { document.active_element?.as<HTMLInputElement>() }

// Setting the field's value wouldn't make an entry of it, so Enter or leaving would then do
// nothing.
pub fn type_over(field: HTMLInputElement, text: Str) {
  field.select()
  _ = document.exec_command(:insert_text, text)
}

// Call this before the playhead is moved by something that leaves the focus where it is. Otherwise
// a caption would be lost with its field, and a lean would go to the next frame that's shown. Call
// it before a drag begins too, since any change ends one.
pub fn finish_entry() {
  if focused_field() is some(field) { field.blur() }

  // The field's own handler only runs once this code has given way.
  await next_draw()
}

// The id of the one field whose entry moves what's on the timeline to other frames.
pub const retiming_field = "retime-to"

// This is for a press on something at one frame. It returns where that frame is afterward.
pub fn finish_entry_at(frame: FrameNumber) -> FrameNumber {
  (from, is_retiming) = (editor.exercise.last_frame, focused_field()?.id == retiming_field)
  await finish_entry()
  if is_retiming { retimed(frame, from, editor.exercise.last_frame) } else { frame }
}

// This is for the mousedown of a button that an edit would move or take away before it's clicked.
// It leaves the focus in the field, so the click has to finish the entry.
pub fn put_off_entry(event: PointerEvent) {
  if focused_field() is not none { event.prevent_default() }
}

task finish_before_closing {
  loop {
    await Window.wait_for(["pagehide"])
    await finish_entry()
  }
}
