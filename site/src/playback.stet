// The playhead, and playing the exercise in a loop.
import ./editor
import ./rules/exercise { retimed }
import ./rules/timeline { FrameNumber, frames_a_second }

// This is in frames, and has a fraction while playing.
var position = 0.0
pub var is_playing = false

// An edit or an undo can shorten the exercise, so the position is only a wish.
pub live playhead: FrameNumber = @position.floor().to_int_clamped(0, editor.exercise.last_frame)
pub live frame = editor.solved[@playhead]

pub fn go_to(number: Int) {
  @is_playing = false
  @position = F64(number.clamp(0, editor.exercise.last_frame))
}

pub fn pause() { go_to(@playhead) }
pub fn toggle() { @is_playing = not @is_playing }

// Retimes the exercise. The playhead goes along, so that it shows the same moment.
pub fn retime(wanted: Int) {
  (number, from) = (@playhead, editor.exercise.last_frame)
  editor.change(it => it.retime(wanted))
  go_to(retimed(number, from, editor.exercise.last_frame))
}

// Goes to the middle of the first finding, or to the start if there's none.
pub fn show_first_finding() {
  go_to(editor.findings.first().map(it => (it.first + it.last) / 2) else 0)
}

task open_at_a_finding { show_first_finding() }

task play {
  run while @is_playing

  var before = await Window.next_frame()
  loop {
    now = await Window.next_frame()

    // A hidden tab gets no frames, so a long gap isn't counted in full.
    @position += min(now - before, 100.0) / 1000.0 * F64(frames_a_second)
    before = now
    if @position >= F64(editor.exercise.last_frame + 1) { @position = 0.0 }
  }
}
