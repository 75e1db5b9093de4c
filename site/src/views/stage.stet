// The picture of the current frame, with its weight and its support drawn over it.
import ../art/figure { figure_shapes }
import ../dragging
import ../editor
import ../playback
import ../rules/body { feet }
import ../rules/dots { Handle }
import ../rules/frames { Frame }
import ../rules/room { room_width }
import ../words
import ./check
import ./handles { Furniture, Handles }
import ./marks { BalanceMarks, ContactMarks, Shapes, Trail }

// The part of the room that the stage shows.
data Bounds { left: Int = 0, right: Int = room_width, bottom: Int = -170, top: Int = 2080 }

// This leaves room around a joint for its flesh and its dot.
const margin = 160

fn bounds_around(frames: [Frame]) -> Bounds {
  var bounds = Bounds {}
  levers = frames.flat_map(frame => feet.map(foot => Handle.tilt(foot).place(frame)))
  for joint in frames.flat_map(frame => frame.body.joints()) + levers {
    bounds.left = min(bounds.left, joint.x - margin)
    bounds.right = max(bounds.right, joint.x + margin)
    bounds.bottom = min(bounds.bottom, joint.y - margin)
    bounds.top = max(bounds.top, joint.y + margin)
  }

  bounds
}

var shown = Bounds {}
live width = @shown.right - @shown.left
live height = @shown.top - @shown.bottom

// The stage holds still during a drag, or the figure would slide from under the pointer.
task keep_figure_in_sight {
  run while not editor.has_draft
  restart on editor.exercise

  @shown = bounds_around(editor.solved)
}

// The drawing is scaled to fit whichever side of the stage is tighter.
fn millimeters_a_pixel(event: PointerEvent) -> F64 {
  max(F64(@width) / event.width, F64(@height) / event.height)
}

pub view Stage() {
  <section class="stage light" aria-label="Stage">
    <svg
      id="stage"
      viewBox="{@shown.left} {-@shown.top} {@width} {@height}"
      role="group"
      aria-label="The figure at {words.time(playback.playhead)}"
      on.pointermove={dragging.follow(event, millimeters_a_pixel(event))}
    >
      <rect class="floor" x="-50000" y="0" width="100000" height="20000"/>
      <Furniture/>
      if check.considered.get(playback.playhead) is some(frame) {
        <g class="preview"><Shapes shapes={figure_shapes(frame.body)}/></g>
      }
      <g class="figure"><Shapes shapes={figure_shapes(playback.frame.body)}/></g>
      <Trail frames={editor.solved}/>
      <ContactMarks frame={playback.frame} room={editor.exercise.room}/>
      <BalanceMarks frame={playback.frame}/>
      if not playback.is_playing { <Handles/> }
    </svg>
    <Verdict/>
    <p class="hint">
      "Drag a white dot to pose this frame. A small one tilts a foot. "
      "A green dot is planted, and slides its contact. "
      "The checkered disc is the center of weight."
    </p>
  </section>
}

view Verdict() {
  <div class="verdict is-{playback.frame.balance.name}">
    <strong>{words.verdict(playback.frame)}</strong>
    <span>{words.reason(playback.frame)}</span>
    for clip in playback.frame.out_of_reach key clip.part {
      <em>"{clip.part.label} out of reach"</em>
    }
  </div>
}
