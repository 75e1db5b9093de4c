// The edits of a pose. Posing a frame makes it a key pose, starting from what's shown.
// An edit of a key pose only changes the places that it has to do with.
import ./body { Foot, Part, feet }
import ./exercise { Exercise, is_reposed }
import ./geometry { Point }
import ./joints { Joint }
import ./shown { is_kept, is_same_place, shown_pose }
import ./timeline { FrameNumber, Pose }

pub spec fn has_same_feet(a: Pose, b: Pose) -> Bool {
  a.near_foot == b.near_foot
    and a.far_foot == b.far_foot
    and a.near_tilt == b.near_tilt
    and a.far_tilt == b.far_tilt
}

// Moves the trunk, and carries the hands along with the shoulders. Each shoulder is rounded by
// itself, so that small moves add up to just what one large one does.
fn with_trunk(pose: Pose, hips: Point, lean: Int) -> Pose {
  claim result.lean == lean and is_kept(result.hips, hips)
  claim has_same_feet(result, pose)

  var moved = Pose { ..pose, lean }
  moved.put(:hips, hips)
  (from, to) = (pose.shoulder().point(), moved.shoulder().point())
  for hand in [Part.near_hand, Part.far_hand] {
    moved.put(hand, pose.place(hand).moved(to.x - from.x, to.y - from.y))
  }

  moved
}

// What a lean or a move of the hips makes of a frame. It carries the free hands along from where
// they are in `start`, and leaves the other limbs as they were posed.
pub fn trunk_moved(exercise: Exercise, number: Int, start: Pose, hips: Point, lean: Int) -> Pose {
  posed = exercise.key_pose(number) else start
  var moved = with_trunk(start, hips, lean)
  for limb in [Part.near_hand, Part.far_hand, Part.near_foot, Part.far_foot] {
    if not exercise.is_carried(limb, number) { moved.put(limb, posed.place(limb)) }
  }

  moved
}

pub fn set_lean(edit exercise: Exercise, number: FrameNumber, lean: Int) {
  shown = shown_pose(exercise, number)
  move_trunk(edit exercise, number, shown, shown.hips, Joint.trunk.nearest_allowed(lean))
}

// The tilt is kept even if the leg can't take it, so that the check can say so. The rest of a key
// pose stays as it is, except that a planted foot's ankle is keyed where the tilt takes it.
pub fn set_tilt(edit exercise: Exercise, number: FrameNumber, foot: Foot, degrees: Int) {
  claim is_reposed(exercise, old exercise, number)
  claim every now in exercise.keys {
    if now.frame == number { now.pose.tilt(foot) == degrees.clamp(-90, 90) }
  }

  var pose = exercise.key_pose(number) else shown_pose(exercise, number)
  pose.set_tilt(foot, degrees)
  if exercise.clip_at(foot, number) is some(index) {
    pose.put(foot, exercise.clips[index].target(exercise.room, F64(pose.tilt(foot))).point())
  }

  exercise.set_pose(number, pose)
}

// These two keep what the body made of the edit, so that it hides no place that wasn't reached.
pub fn move_limb(edit exercise: Exercise, number: FrameNumber, shown: Pose, limb: Part, to: Point) {
  posed = exercise.key_pose(number) else shown
  var wanted = copy shown
  wanted.put(limb, to)
  exercise.set_pose(number, with_limb(posed, limb, wanted))
  exercise.set_pose(number, with_limb(posed, limb, shown_pose(exercise, number)))
}

pub fn move_trunk(
  edit exercise: Exercise,
  number: FrameNumber,
  shown: Pose,
  hips: Point,
  lean: Int,
) {
  exercise.set_pose(number, trunk_moved(exercise, number, shown, hips, lean))
  taken = shown_pose(exercise, number)
  var pose = trunk_moved(exercise, number, taken, taken.hips, taken.lean)
  for foot in feet.filter(it => exercise.clip_at(it, number) is none) {
    is_pulled_along = not is_same_place(shown.place(foot), taken.place(foot))
    if is_pulled_along { pose.put(foot, taken.place(foot)) }
  }

  exercise.set_pose(number, pose)
}

// Gives a pose one limb of another. A limit or a contact may have put that one's trunk elsewhere.
fn with_limb(pose: Pose, limb: Part, other: Pose) -> Pose {
  var changed = pose
  changed.put(limb, with_trunk(other, pose.hips, pose.lean).place(limb))
  changed
}
