// Moves the furniture, along with whatever rests on it.
import ./contacts { carry_keys }
import ./exercise { Exercise }
import ./room { Surface }

pub fn move_prop(edit exercise: Exercise, surface: Surface, left: Int, top: Int) {
  (from, to) = (exercise.room.prop(surface), surface.placed(left, top))
  exercise.set_prop(surface, to)
  for clip in exercise.clips.filter(it => it.surface == surface) {
    carry_keys(edit exercise, clip, to.left - from.left, to.top - from.top)
  }
}
