import ./body { Part, Skeleton }
import ./exercise { Exercise }
import ./frames { solve_frame }
import ./geometry { Point }
import ./joints { Joint, Range }
import ./motion { Motion }
import ./posing { set_tilt }
import ./room { Prop, Room }
import ./timeline { Clip, Pose }

pub fn at(x: Int, y: Int) -> Point { Point { x, y } }

// The ankles are at 1000, so the soles run from 940 to 1190.
pub const standing = Pose {
  lean: 0,
  hips: at(1000, 908),
  near_foot: at(1000, 80),
  far_foot: at(1000, 80),
  near_hand: at(1000, 768),
  far_hand: at(1000, 768),
}

pub fn on_floor(part: Part, first: Int, last: Int, x: Int = 1000) -> Clip {
  Clip { part, surface: :floor, along: x, first, last }
}

// The rail runs from 1200 to 2100.
pub fn on_rail(x: Int, first: Int, last: Int) -> Clip {
  Clip { part: :near_hand, surface: :rail, along: x - 1200, first, last }
}

// Three seconds of standing by a rail.
pub fn standing_with(clips: [Clip]) -> Exercise {
  var exercise = Exercise("Stand", 60, Room { rail: Prop { left: 1200, top: 950 } }, standing)
  for clip in clips { expect exercise.add_clip(clip) }
  exercise
}

pub fn on_both_feet() -> Exercise {
  standing_with([on_floor(:near_foot, 0, 60), on_floor(:far_foot, 0, 60)])
}

pub fn set_range(edit exercise: Exercise, joint: Joint, low: Int, high: Int) {
  exercise.set_low(joint, low)
  exercise.set_high(joint, high)
  expect exercise.limits.range(joint) == Range { low, high }
}

pub fn tilt_both(edit exercise: Exercise, frame: Int, degrees: Int) {
  for foot in [Part.near_foot, Part.far_foot] { set_tilt(edit exercise, frame, foot, degrees) }
}

pub fn body_at(exercise: Exercise, frame: Int) -> Skeleton {
  solve_frame(Motion(exercise), frame).body
}
