// The picture of the current frame, with its weight and its support drawn over it.
import ../art/figure { figure_shapes }
import ../dragging
import ../editor
import ../playback
import ../rules/room { room_width }
import ../words
import ./check
import ./handles { Furniture, Handles }
import ./marks { BalanceMarks, ContactMarks, Shapes, Trail }

// How much of the room shows above the floor, and how much of the picture is below it.
const above = 2080
const below = 170

// The drawing is scaled to fit whichever side of the stage is tighter.
fn millimeters_a_pixel(event: PointerEvent) -> F64 {
  max(F64(room_width) / event.width, F64(above + below) / event.height)
}

pub view Stage() {
  <section class="stage light" aria-label="Stage">
    <svg
      id="stage"
      viewBox="0 {-above} {room_width} {above + below}"
      role="group"
      aria-label="The figure at {words.time(playback.playhead)}"
      on.pointermove={dragging.follow(event, millimeters_a_pixel(event))}
    >
      <rect class="floor" x="-5000" y="0" width="12400" height="2000"/>
      <Furniture/>
      if check.considered.get(playback.playhead) is some(frame) {
        <g class="preview"><Shapes shapes={figure_shapes(frame.body)}/></g>
      }
      <g class="figure"><Shapes shapes={figure_shapes(playback.frame.body)}/></g>
      <Trail frames={editor.solved}/>
      <ContactMarks frame={playback.frame} room={editor.exercise.room}/>
      <BalanceMarks frame={playback.frame}/>
      if not playback.is_playing { <Handles/> }
    </svg>
    <Verdict/>
    <p class="hint">
      "Drag a white dot to pose this frame. A green dot is planted, and slides its contact. "
      "The checkered disc is the center of weight."
    </p>
  </section>
}

view Verdict() {
  <div class="verdict is-{playback.frame.balance.name}">
    <strong>{words.verdict(playback.frame)}</strong>
    <span>{words.reason(playback.frame)}</span>
    for clip in playback.frame.out_of_reach key clip.part {
      <em>"{clip.part.label} out of reach"</em>
    }
  </div>
}
