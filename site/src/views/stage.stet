// The picture of the current frame, with its weight and its support drawn over it.
import ../art/figure { figure_shapes }
import ../art/props { prop_shapes, props_in }
import ../editor
import ../playback
import ../rules/room { room_width }
import ../words
import ./check
import ./marks { BalanceMarks, ContactMarks, Shapes, Trail }

// How much of the room shows above the floor, and how much of the picture is below it.
const above = 2080
const below = 170

pub view Stage() {
  <section class="stage light" aria-label="Stage">
    <svg
      id="stage"
      viewBox="0 {-above} {room_width} {above + below}"
      role="group"
      aria-label="The figure at {words.time(playback.playhead)}"
    >
      <rect class="floor" x="-5000" y="0" width="12400" height="2000"/>
      for surface in props_in(editor.exercise.room) {
        <g class="prop prop-{surface.name}">
          <Shapes shapes={prop_shapes(editor.exercise.room, surface)}/>
        </g>
      }
      <g class="figure"><Shapes shapes={figure_shapes(playback.frame.body)}/></g>
      if check.considered.get(playback.playhead) is some(frame) {
        <g class="preview"><Shapes shapes={figure_shapes(frame.body)}/></g>
      }
      <Trail frames={editor.solved}/>
      <ContactMarks frame={playback.frame} room={editor.exercise.room}/>
      <BalanceMarks frame={playback.frame}/>
    </svg>
    <Verdict/>
  </section>
}

view Verdict() {
  <div class="verdict is-{playback.frame.balance.name}">
    <strong>{words.verdict(playback.frame)}</strong>
    <span>{words.reason(playback.frame)}</span>
    for clip in playback.frame.out_of_reach key clip.part {
      <em>"{clip.part.label} out of reach"</em>
    }
  </div>
}
