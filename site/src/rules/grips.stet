// The things that can be taken hold of, and what pulling each one does.
import ./exercise { Exercise }
import ./geometry { Point }
import ./posing { Handle, drag, move_prop }
import ./room { Surface }
import ./timeline { FrameNumber }

pub type Grip = figure(handle: Handle, frame: FrameNumber, from: Point) | prop(Surface)

// The distances are from where the grip was taken, in millimeters.
pub fn pull(edit exercise: Exercise, grip: Grip, across: Int, up: Int) {
  match grip {
    :figure(handle, frame, from) => drag(edit exercise, frame, handle, from.moved(across, up))
    :prop(surface) => {
      prop = exercise.room.prop(surface)
      move_prop(edit exercise, surface, prop.left + across, prop.top + up)
    }
  }
}
