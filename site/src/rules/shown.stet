// Reads a pose off a solved frame. All posing and advice start from that.
import ./body { Foot, Part }
import ./exercise { Exercise }
import ./frames { Frame, solve_frame }
import ./geometry { Point, whole, whole_numbers_are_kept }
import ./motion { Motion, tilt_at }
import ./timeline { Place, Pose, nearest_place, shoulder_above }

pub fn shown_pose(exercise: Exercise, number: Int) -> Pose {
  claim shows(result, solve_frame(Motion(exercise), number), exercise)

  // This is why posing and advice leave a key pose's tilts alone.
  claim every keyframe in exercise.keys {
    if keyframe.frame == number {
      result.near_tilt == keyframe.pose.near_tilt and result.far_tilt == keyframe.pose.far_tilt
    }
  }

  motion = Motion(exercise)
  frame = solve_frame(motion, number)
  (lean, hips) = (whole(frame.posture.lean), nearest_place(frame.body.hips))
  shoulder = shoulder_above(hips.vector(), F64(lean)).point()
  Pose {
    lean,
    hips,
    near_foot: shown_place(motion, frame, :near_foot, shoulder),
    far_foot: shown_place(motion, frame, :far_foot, shoulder),
    near_hand: shown_place(motion, frame, :near_hand, shoulder),
    far_hand: shown_place(motion, frame, :far_hand, shoulder),
    near_tilt: whole_tilt(exercise, :near_foot, number),
    far_tilt: whole_tilt(exercise, :far_foot, number),
  }
}

// The drawn bones are a little short, so a limb that was read back off them would shrink with each
// edit. One that gets to where it's wanted keeps that very place. A free hand goes by `shoulder`,
// which is the pose's own, so that rounding the lean doesn't bend its arm.
fn shown_place(motion: Motion, frame: Frame, limb: Part, shoulder: Point) -> Place {
  claim shows_limb(result, limb, shoulder, frame, motion.exercise)

  var drawn = frame.body.place(limb), wanted = motion.wanted(limb, frame.number).point()
  if motion.exercise.is_carried(limb, frame.number) {
    drawn = drawn.moved(shoulder.x - frame.body.shoulder.x, shoulder.y - frame.body.shoulder.y)
    wanted = wanted.moved(shoulder.x, shoulder.y)
  }

  nearest_place(if is_same_place(wanted, drawn) { wanted } else { drawn })
}

// Rounding a limb's bones and its shoulder moves its end by up to this many millimeters each way.
const rounding = 5

pub fn is_same_place(a: Point, b: Point) -> Bool {
  (a.x - b.x).abs() <= rounding and (a.y - b.y).abs() <= rounding
}

fn whole_tilt(exercise: Exercise, foot: Foot, number: Int) -> Int {
  claim every keyframe in exercise.keys {
    if keyframe.frame == number { result == keyframe.pose.tilt(foot) }
  }

  tilt = tilt_at(exercise, foot, number)
  prove every keyframe in exercise.keys {
    if keyframe.frame == number { whole(tilt) == keyframe.pose.tilt(foot) }
  } by {
    if keyframe.frame == number { whole_numbers_are_kept(tilt, keyframe.pose.tilt(foot)) }
  }

  whole(tilt)
}

// The rest of this file states the rules that the code above is proved to keep.

spec fn shows(pose: Pose, frame: Frame, exercise: Exercise) -> Bool {
  shoulder = pose.shoulder().point()
  (F64(pose.lean) - frame.posture.lean).abs() <= 0.51
    and is_kept(pose.hips, frame.body.hips)
    and shows_limb(pose.near_foot, :near_foot, shoulder, frame, exercise)
    and shows_limb(pose.far_foot, :far_foot, shoulder, frame, exercise)
    and shows_limb(pose.near_hand, :near_hand, shoulder, frame, exercise)
    and shows_limb(pose.far_hand, :far_hand, shoulder, frame, exercise)
}

spec fn shows_limb(
  place: Point,
  limb: Part,
  shoulder: Point,
  frame: Frame,
  exercise: Exercise,
) -> Bool {
  opaque

  (joint, drawn) = (frame.body.place(limb), frame.body.shoulder)
  if exercise.is_carried(limb, frame.number) {
    is_about(place, joint.x + shoulder.x - drawn.x, joint.y + shoulder.y - drawn.y)
  } else {
    is_about(place, joint.x, joint.y)
  }
}

spec fn is_about(place: Point, x: Int, y: Int) -> Bool {
  (place.x - x.clamp(-10_000, 10_000)).abs() <= 5
    and (place.y - y.clamp(-10_000, 10_000)).abs() <= 5
}

// A pose can't hold a place that's over 10 m away.
pub spec fn is_kept(place: Point, joint: Point) -> Bool {
  place.x == joint.x.clamp(-10_000, 10_000) and place.y == joint.y.clamp(-10_000, 10_000)
}
