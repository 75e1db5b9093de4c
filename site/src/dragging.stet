// The drag that's under way. It only changes the editor's draft until the pointer is let go.
import ./editor
import ./playback
import ./rules/geometry { whole }
import ./rules/grips { Grip, pull }

data Drag { grip: Grip, pointer: Int, start_x: F64, start_y: F64 }

var held: Drag? = none
pub live is_under_way = @held is not none

// A press has to move this many pixels to count as a drag, so that a click changes nothing.
const least_move = 3.0

pub fn begin(grip: Grip, event: PointerEvent) {
  if event.button != 0 or (@held is some(drag) and drag.pointer != event.id) { return }
  playback.pause()
  @held = Drag { grip, pointer: event.id, start_x: event.client_x, start_y: event.client_y }
  keep_in_view(grip)
}

// Whatever begins a drag needs this for its pointermove. An element only keeps the pointer beyond
// its own edges if it has such a handler, and its moves then bubble up to the one that calls
// `follow`.
pub fn keep_pointer() {}

// `scale` is how many of the grip's own units there are to a pixel.
pub fn follow(event: PointerEvent, scale: F64) {
  drag = @held else return
  (across, up) = (event.client_x - drag.start_x, drag.start_y - event.client_y)
  if drag.pointer != event.id or (across.hypot(up) < least_move and not editor.has_draft) { return }
  editor.try_out(it => pull(edit it, drag.grip, whole(across * scale), whole(up * scale)))
  keep_in_view(drag.grip)
}

pub fn finish(event: PointerEvent) {
  if @held?.pointer == event.id { editor.keep_draft() }
}

pub fn cancel() {
  @held = none
  editor.drop_draft()
}

// An arrow key pulls by one step, or by five with Shift.
pub fn nudge(grip: Grip, event: KeyEvent, step: Int) {
  size = if event.shift { 5 * step } else { step }
  (across, up) = match event.key {
    "ArrowLeft" => (-size, 0)
    "ArrowRight" => (size, 0)
    "ArrowUp" => (0, size)
    "ArrowDown" => (0, -size)
    else => return
  }

  event.prevent_default()
  event.stop_propagation()
  playback.pause()
  editor.change(it => pull(edit it, grip, across, up))
  keep_in_view(grip)
}

// The playhead goes along with a key pose that's held.
fn keep_in_view(grip: Grip) {
  if grip is :key_pose(index) { playback.go_to(editor.exercise.keys[index].frame) }
}
