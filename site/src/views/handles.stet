// The parts of the stage that can be dragged. The stage itself follows the pointer.
import ../art/props { prop_shapes, props_in }
import ../dragging
import ../editor
import ../playback
import ../rules/grips { Grip }
import ../rules/posing { Handle }
import ./marks { Shapes }

const handles: List<Handle> = [
  :shoulders, :part(:hips), :part(:far_hand), :part(:near_hand), :part(:far_foot),
  :part(:near_foot),
]

pub view Handles() {
  for index, handle in handles key index { <Knob handle={handle}/> }
}

view Knob(handle: Handle) {
  place = handle.place(playback.frame)
  grip = Grip.figure(handle, playback.playhead, place)
  is_planted =
    handle is :part(part) and editor.exercise.clip_at(part, playback.playhead) is not none

  // The feet are often side by side, so the far one is held by its toes.
  shown = if handle == :part(:far_foot) { place.moved(130, -20) } else { place }

  <g
    class="knob"
    class.planted={is_planted}
    transform="translate({shown.x} {-shown.y})"
    role="button"
    tabindex="0"
    aria-label={handle.label()}
    on.pointerdown={dragging.begin(grip, event)}
    on.pointermove={}
    on.keydown={dragging.nudge(grip, event, 10)}
  >
    <circle class="target" r="64"/>
    <circle class="dot" r="22"/>
    <text y="-70">
      {handle.label()} if is_planted { " (planted)" }
    </text>
  </g>
}

pub view Furniture() {
  for surface in props_in(editor.exercise.room) {
    <g
      class="prop prop-{surface.name}"
      on.pointerdown={dragging.begin(:prop(surface), event)}
      on.pointermove={}
    >
      <Shapes shapes={prop_shapes(editor.exercise.room, surface)}/>
    </g>
  }
}
