// The parts of the stage that can be dragged. The stage itself follows the pointer.
import ../art/props { prop_shapes, props_in }
import ../art/shapes { line_through }
import ../dragging
import ../editor
import ../playback
import ../rules/body { feet }
import ../rules/dots { Handle }
import ../rules/grips { Grip }
import ./marks { Shapes }

// Where two overlap, the later one is on top.
const handles: List<Handle> = [
  :tilt(:far_foot), :tilt(:near_foot), :shoulders, :part(:hips), :part(:far_hand),
  :part(:near_hand), :part(:far_foot), :part(:near_foot),
]

pub view Handles() {
  for foot in feet {
    leg = if foot == :near_foot {
      playback.frame.body.near_leg
    } else {
      playback.frame.body.far_leg
    }
    <path class="lever" d={line_through([leg.heel, Handle.tilt(foot).place(playback.frame)])}/>
  }
  for index, handle in handles key index { <Knob handle={handle}/> }
}

view Knob(handle: Handle) {
  place = handle.place(playback.frame)
  grip = Grip.figure(handle, playback.playhead)
  is_planted =
    handle is :part(part) and editor.exercise.clip_at(part, playback.playhead) is not none

  <g
    class="knob"
    class.planted={is_planted}
    transform="translate({place.x} {-place.y})"
    role="button"
    tabindex="0"
    aria-label={handle.label()}
    on.pointerdown={dragging.begin(grip, event)}
    on.pointermove={dragging.keep_pointer()}
    on.keydown={dragging.nudge(grip, event, 10)}
  >
    <circle class="target" r="64"/>
    <circle class="dot" r={if handle is :tilt(_) { 15 } else { 22 }}/>
    <text y="-70">
      {handle.label()} if is_planted { " (planted)" }
    </text>
  </g>
}

pub view Furniture() {
  for surface in props_in(editor.exercise.room) {
    <g
      class="prop prop-{surface.name}"
      on.pointerdown={dragging.begin(:prop(surface), event)}
      on.pointermove={dragging.keep_pointer()}
    >
      <Shapes shapes={prop_shapes(editor.exercise.room, surface)}/>
    </g>
  }
}
