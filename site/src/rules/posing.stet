// What a drag does to the exercise. Posing a frame makes it a key pose, starting from what's shown.
// An edit of a key pose only changes the places that it has to do with.
import ./body { Foot, Part, feet }
import ./exercise { Exercise, is_reposed }
import ./foot { ankle_shift, on_sole }
import ./frames { Frame, solve_frame }
import ./geometry { Point, Vector, turned_near, whole }
import ./hip_reach { within_reach }
import ./joints { Joint }
import ./motion { Motion, tilt_at }
import ./room { Surface }
import ./shown { is_kept, is_same_place, shown_pose }
import ./timeline { Clip, FrameNumber, Pose, steepest_tilt }

pub type Handle = shoulders | part(Part) | tilt(Foot)

pub fn Handle.label(self) -> Text {
  match self {
    :shoulders => "Shoulders"
    :part(part) => part.label
    :tilt(foot) => "Tilt the {foot.label.lower_ascii()}"
  }
}

pub fn Handle.place(self, frame: Frame) -> Point {
  match self {
    :shoulders => frame.body.shoulder
    :part(part) => frame.body.place(part)
    :tilt(foot) => lever_end(frame.body.place(foot).vector(), foot, frame.tilt(foot)).point()
  }
}

// Where a drag is measured from. A dot is drawn a little off its part's place, which would add up.
pub fn Handle.origin(self, exercise: Exercise, number: Int) -> Point {
  if self is :part(part) { return shown_pose(exercise, number).place(part) }
  @place(solve_frame(Motion(exercise), number))
}

// A foot is tilted by a lever that runs back from its heel. The feet are often side by side, so the
// far one's is longer.
fn lever_end(ankle: Vector, foot: Foot, tilt: F64) -> Vector {
  ankle.plus(on_sole(if foot == :near_foot { -110 } else { -240 }, tilt))
}

pub spec fn has_same_feet(a: Pose, b: Pose) -> Bool {
  a.near_foot == b.near_foot
    and a.far_foot == b.far_foot
    and a.near_tilt == b.near_tilt
    and a.far_tilt == b.far_tilt
}

// Moves the trunk, and carries the hands along with the shoulders. Each shoulder is rounded by
// itself, so that small moves add up to just what one large one does.
fn with_trunk(pose: Pose, hips: Point, lean: Int) -> Pose {
  claim result.lean == lean and is_kept(result.hips, hips)
  claim has_same_feet(result, pose)

  var moved = Pose { ..pose, lean }
  moved.put(:hips, hips)
  (from, to) = (pose.shoulder().point(), moved.shoulder().point())
  for hand in [Part.near_hand, Part.far_hand] {
    moved.put(hand, pose.place(hand).moved(to.x - from.x, to.y - from.y))
  }

  moved
}

// What a lean or a move of the hips makes of a frame. It carries the free hands along from where
// they are in `start`, and leaves the other limbs as they were posed.
pub fn trunk_moved(exercise: Exercise, number: Int, start: Pose, hips: Point, lean: Int) -> Pose {
  posed = exercise.key_pose(number) else start
  var moved = with_trunk(start, hips, lean)
  for limb in [Part.near_hand, Part.far_hand, Part.near_foot, Part.far_foot] {
    if not exercise.is_carried(limb, number) { moved.put(limb, posed.place(limb)) }
  }

  moved
}

// A planted part slides along its surface, for the whole of its clip.
pub fn drag(edit exercise: Exercise, number: FrameNumber, handle: Handle, to: Point) {
  // Moving a free hand or foot changes no other place in its key pose, and nothing else at all.
  claim if handle is :part(limb)
      and limb != :hips
      and (old exercise).clip_at(limb, number) is none {
    is_reposed(exercise, old exercise, number) and every was in old exercise.keys {
      every now in exercise.keys {
        if was.frame == number and now.frame == number { differs_only_at(now.pose, was.pose, limb) }
      }
    }
  }

  if handle is :part(part) and exercise.clip_at(part, number) is some(index) {
    clip = exercise.clips[index]
    x = level_place(exercise, part, number, to).x
    slid = Clip { ..clip, along: along(exercise, clip.surface, x) }
    if exercise.set_clip(index, slid) {
      carry_keys(edit exercise, slid, slid.along - clip.along, 0)
    }

    return
  }

  shown = shown_pose(exercise, number)
  match handle {
    :shoulders => move_trunk(edit exercise, number, shown, shown.hips, lean_toward(shown.hips, to))
    :tilt(foot) => set_tilt(edit exercise, number, foot, tilt_toward(exercise, number, foot, to))
    :part(:hips) => move_trunk(
      edit exercise,
      number,
      shown,
      within_reach(exercise, number, shown, to),
      shown.lean,
    )
    :part(limb) =>
      move_limb(edit exercise, number, shown, limb, Point { x: to.x, y: max(to.y, limb.clearance) })
  }
}

spec fn differs_only_at(a: Pose, b: Pose, limb: Part) -> Bool {
  a.lean == b.lean
    and a.near_tilt == b.near_tilt
    and a.far_tilt == b.far_tilt
    and every part: Part { part == limb or a.place(part) == b.place(part) }
}

pub fn move_prop(edit exercise: Exercise, surface: Surface, left: Int, top: Int) {
  (from, to) = (exercise.room.prop(surface), surface.placed(left, top))
  exercise.set_prop(surface, to)
  for clip in exercise.clips.filter(it => it.surface == surface) {
    carry_keys(edit exercise, clip, to.left - from.left, to.top - from.top)
  }
}

// When a contact moves, so does its part in the key poses that it covers. Otherwise, shortening the
// clip would make the part jump back to where it used to be.
fn carry_keys(edit exercise: Exercise, clip: Clip, across: Int, up: Int) {
  for keyframe in exercise.keys.filter(it => clip.is_active(it.frame)) {
    var pose = copy keyframe.pose
    place = pose.place(clip.part).moved(across, up)
    if clip.part == :hips {
      pose = trunk_moved(exercise, keyframe.frame, pose, place, pose.lean)
    } else {
      pose.put(clip.part, place)
    }

    exercise.set_pose(keyframe.frame, pose)
  }
}

pub fn set_lean(edit exercise: Exercise, number: FrameNumber, lean: Int) {
  shown = shown_pose(exercise, number)
  move_trunk(edit exercise, number, shown, shown.hips, Joint.trunk.nearest_allowed(lean))
}

// The tilt is kept even if the leg can't take it, so that the check can say so. The rest of a key
// pose stays as it is, except that a planted foot's ankle is keyed where the tilt takes it.
pub fn set_tilt(edit exercise: Exercise, number: FrameNumber, foot: Foot, degrees: Int) {
  claim is_reposed(exercise, old exercise, number)
  claim every now in exercise.keys {
    if now.frame == number { now.pose.tilt(foot) == degrees.clamp(-90, 90) }
  }

  var pose = exercise.key_pose(number) else shown_pose(exercise, number)
  pose.set_tilt(foot, degrees)
  if exercise.clip_at(foot, number) is some(index) {
    pose.put(foot, exercise.clips[index].target(exercise.room, F64(pose.tilt(foot))).point())
  }

  exercise.set_pose(number, pose)
}

// These two keep what the body made of the edit, so that it hides no place that wasn't reached.
fn move_limb(edit exercise: Exercise, number: FrameNumber, shown: Pose, limb: Part, to: Point) {
  posed = exercise.key_pose(number) else shown
  var wanted = copy shown
  wanted.put(limb, to)
  exercise.set_pose(number, with_limb(posed, limb, wanted))
  exercise.set_pose(number, with_limb(posed, limb, shown_pose(exercise, number)))
}

fn move_trunk(edit exercise: Exercise, number: FrameNumber, shown: Pose, hips: Point, lean: Int) {
  exercise.set_pose(number, trunk_moved(exercise, number, shown, hips, lean))
  taken = shown_pose(exercise, number)
  var pose = trunk_moved(exercise, number, taken, taken.hips, taken.lean)
  for foot in feet.filter(it => exercise.clip_at(it, number) is none) {
    is_pulled_along = not is_same_place(shown.place(foot), taken.place(foot))
    if is_pulled_along { pose.put(foot, taken.place(foot)) }
  }

  exercise.set_pose(number, pose)
}

// Gives a pose one limb of another. A limit or a contact may have put that one's trunk elsewhere.
fn with_limb(pose: Pose, limb: Part, other: Pose) -> Pose {
  var changed = pose
  changed.put(limb, with_trunk(other, pose.hips, pose.lean).place(limb))
  changed
}

fn lean_toward(hips: Point, shoulder: Point) -> Int {
  lean = turned_near(180.0 - shoulder.vector().minus(hips.vector()).direction(), 0.0)
  Joint.trunk.nearest_allowed(whole(lean))
}

// Finds the tilt that brings the end of a foot's lever nearest to a place.
fn tilt_toward(exercise: Exercise, number: Int, foot: Foot, to: Point) -> Int {
  shown = shown_pose(exercise, number).place(foot)
  is_planted = exercise.clip_at(foot, number) is not none
  level = level_place(exercise, foot, number, shown).vector()
  tilts = List.filled_by(2 * steepest_tilt + 1, it => it - steepest_tilt)
  tilts.min_by(tilt => {
    ankle = if is_planted { level.plus(ankle_shift(F64(tilt))) } else { shown.vector() }
    lever_end(ankle, foot, F64(tilt)).minus(to.vector()).length()
  }) else panic("there are tilts to choose from")
}

// Where a part that's at this place would be with no tilt, which is what its clip goes by.
pub fn level_place(exercise: Exercise, part: Part, number: Int, place: Point) -> Point {
  place.vector().minus(ankle_shift(tilt_at(exercise, part, number))).point()
}

// How far along a surface x is, or its nearer end.
pub fn along(exercise: Exercise, surface: Surface, x: Int) -> Int {
  (x - exercise.room.prop(surface).left).clamp(0, surface.length)
}
