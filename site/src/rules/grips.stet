// The things that can be taken hold of, and what pulling each one does.
import ./contacts
import ./dots { Handle, drag }
import ./exercise { Exercise }
import ./furnishing { move_prop }
import ./room { Surface }
import ./timeline { FrameNumber }

pub type Grip =
  | figure(handle: Handle, frame: FrameNumber)
  | prop(Surface)
  | key_pose(index: Size)
  | clip(index: Size)
  | clip_start(index: Size)
  | clip_end(index: Size)

// The distances are from where the grip was taken, in millimeters on the stage and in frames on the
// timeline.
pub fn pull(edit exercise: Exercise, grip: Grip, across: Int, up: Int) {
  match grip {
    :figure(handle, frame) =>
      drag(edit exercise, frame, handle, handle.origin(exercise, frame).moved(across, up))
    :key_pose(index) => exercise.move_key(index, exercise.keys[index].frame + across)
    :clip(index) => contacts.shift(edit exercise, index, across)
    :clip_start(index) =>
      contacts.set_first(edit exercise, index, exercise.clips[index].first + across)
    :clip_end(index) => contacts.set_last(edit exercise, index, exercise.clips[index].last + across)
    :prop(surface) => {
      prop = exercise.room.prop(surface)
      move_prop(edit exercise, surface, prop.left + across, prop.top + up)
    }
  }
}
