// The edits of a pose. Posing a frame makes it a key pose, starting from what's shown, and an edit
// only changes the places that it has to do with.
import ./body { Foot, Part }
import ./exercise { Exercise, is_reposed }
import ./geometry { Point }
import ./joints { Joint }
import ./shown { is_kept, is_same_place, shown_pose }
import ./timeline { FrameNumber, Pose }

const limbs: List<Part> = [:near_hand, :far_hand, :near_foot, :far_foot]

pub fn set_lean(edit exercise: Exercise, number: FrameNumber, lean: Int) {
  shown = shown_pose(exercise, number)
  move_trunk(edit exercise, number, shown, shown.hips, Joint.trunk.nearest_allowed(lean))
}

// The tilt is kept even if the leg can't take it, so that the check can say so. The rest of a key
// pose stays as it is, except that a planted foot's ankle is keyed where the tilt takes it.
pub fn set_tilt(edit exercise: Exercise, number: FrameNumber, foot: Foot, degrees: Int) {
  claim is_reposed(exercise, old exercise, number)
  claim every now in exercise.keys {
    if now.frame == number { now.pose.tilt(foot) == degrees.clamp(-90, 90) }
  }

  var pose = exercise.key_pose(number) else shown_pose(exercise, number)
  pose.set_tilt(foot, degrees)
  if exercise.clip_at(foot, number) is some(index) {
    pose.put(foot, exercise.clips[index].target(exercise.room, F64(pose.tilt(foot))).point())
  }

  exercise.set_pose(number, pose)
}

// Puts a free hand or foot as near to a place as the body can get it.
pub fn move_limb(edit exercise: Exercise, number: FrameNumber, shown: Pose, limb: Part, to: Point) {
  posed = exercise.key_pose(number) else shown
  var wanted = copy shown
  wanted.put(limb, to)
  taken = pose_taken(exercise, number, with_limb(posed, limb, wanted))
  exercise.set_pose(number, with_limb(posed, limb, taken))
}

// Puts the trunk as near to these hips and this lean as the body can get it. The free hands go
// along, and so does a free foot that's pulled from its place. The other limbs stay as they were
// posed.
pub fn move_trunk(
  edit exercise: Exercise,
  number: FrameNumber,
  shown: Pose,
  hips: Point,
  lean: Int,
) {
  asked = pose_around_trunk(exercise, number, shown, hips, lean)
  var pose = pose_taken(exercise, number, asked)
  for limb in limbs {
    is_free = exercise.clip_at(limb, number) is none
    goes_along = limb.is_hand() or not is_same_place(shown.place(limb), pose.place(limb))
    if not (is_free and goes_along) { pose.put(limb, asked.place(limb)) }
  }

  exercise.set_pose(number, pose)
}

// What the body would make of a key pose, within its limits and its limbs' lengths. An edit keeps
// that and not what it asked for, so that it hides no place that wasn't reached.
fn pose_taken(exercise: Exercise, number: FrameNumber, asked: Pose) -> Pose {
  var trial = exercise
  trial.set_pose(number, asked)
  shown_pose(trial, number)
}

// Gives a pose one limb of another. A limit or a contact may have put that one's trunk elsewhere.
fn with_limb(pose: Pose, limb: Part, other: Pose) -> Pose {
  var changed = pose
  changed.put(limb, carrying_hands_to(other, pose.hips, pose.lean).place(limb))
  changed
}

// The key pose that a lean or a move of the hips asks for. It carries the free hands along from
// where they are in `start`, and leaves the other limbs as they were posed.
pub fn pose_around_trunk(
  exercise: Exercise,
  number: Int,
  start: Pose,
  hips: Point,
  lean: Int,
) -> Pose {
  posed = exercise.key_pose(number) else start
  var moved = carrying_hands_to(start, hips, lean)
  for limb in limbs {
    if not exercise.is_carried(limb, number) { moved.put(limb, posed.place(limb)) }
  }

  moved
}

// Both hands keep their places from the shoulders, free or not. Each shoulder is rounded by
// itself, so that small moves add up to just what one large one does.
fn carrying_hands_to(pose: Pose, hips: Point, lean: Int) -> Pose {
  claim result.lean == lean and is_kept(result.hips, hips)
  claim has_same_feet(result, pose)

  var moved = Pose { ..pose, lean }
  moved.put(:hips, hips)
  (from, to) = (pose.shoulder().point(), moved.shoulder().point())
  for hand in [Part.near_hand, Part.far_hand] {
    moved.put(hand, pose.place(hand).moved(to.x - from.x, to.y - from.y))
  }

  moved
}

pub spec fn has_same_feet(a: Pose, b: Pose) -> Bool {
  a.near_foot == b.near_foot
    and a.far_foot == b.far_foot
    and a.near_tilt == b.near_tilt
    and a.far_tilt == b.far_tilt
}
