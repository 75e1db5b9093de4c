// Ways to edit contact clips that always leave them fitting on the timeline.
import ./body { Part }
import ./exercise { Exercise }
import ./foot { ankle_shift }
import ./geometry { Point }
import ./motion { tilt_at }
import ./posing { pose_around_trunk }
import ./room { Surface }
import ./shown { shown_pose }
import ./timeline { Clip, FrameNumber }

// Plants a part on the nearest surface, from this frame until its next clip or the end.
pub fn plant(edit exercise: Exercise, part: Part, frame: FrameNumber) {
  if exercise.clip_at(part, frame) is not none { return }
  if exercise.clip_at(part, frame - 1) is some(just_ended) {
    return set_last(edit exercise, just_ended, exercise.last_frame)
  }

  place = level_place(exercise, part, frame, shown_pose(exercise, frame).place(part))
  choices = Surface.all.filter(surface => exercise.room.offers(part, surface)).map(surface => Clip {
    part,
    surface,
    along: along(exercise, surface, place.x),
    first: frame,
    last: frame,
  })

  nearest = choices.min_by(clip => clip.anchor(exercise.room).distance_to(place))
    else panic("anything can rest on the floor")
  _ = exercise.add_clip(Clip { ..nearest, last: latest(exercise, nearest) })
}

// Frees a part from this frame on.
pub fn release(edit exercise: Exercise, part: Part, frame: FrameNumber) {
  index = exercise.clip_at(part, frame) else return
  if exercise.clips[index].first == frame { return exercise.remove_clip(index) }
  set_last(edit exercise, index, frame - 1)
}

pub fn set_first(edit exercise: Exercise, index: Size, frame: Int) {
  clip = exercise.clips[index]
  first = frame.clamp(earliest(exercise, clip), clip.last)
  _ = exercise.set_clip(index, Clip { ..clip, first })
}

pub fn set_last(edit exercise: Exercise, index: Size, frame: Int) {
  clip = exercise.clips[index]
  last = frame.clamp(clip.first, latest(exercise, clip))
  _ = exercise.set_clip(index, Clip { ..clip, last })
}

pub fn shift(edit exercise: Exercise, index: Size, frames: Int) {
  clip = exercise.clips[index]
  moved = frames.clamp(earliest(exercise, clip) - clip.first, latest(exercise, clip) - clip.last)
  _ = exercise.set_clip(index, Clip { ..clip, first: clip.first + moved, last: clip.last + moved })
}

pub fn set_surface(edit exercise: Exercise, index: Size, surface: Surface) {
  clip = exercise.clips[index]
  x = clip.anchor(exercise.room).x
  _ = exercise.set_clip(index, Clip { ..clip, surface, along: along(exercise, surface, x) })
}

// Slides a contact along its surface, for the whole of its clip.
pub fn slide(edit exercise: Exercise, index: Size, x: Int) {
  clip = exercise.clips[index]
  slid = Clip { ..clip, along: along(exercise, clip.surface, x) }
  if exercise.set_clip(index, slid) { carry_keys(edit exercise, slid, slid.along - clip.along, 0) }
}

// When a contact moves, so does its part in the key poses that it covers. Otherwise, shortening the
// clip would make the part jump back to where it used to be.
pub fn carry_keys(edit exercise: Exercise, clip: Clip, across: Int, up: Int) {
  for keyframe in exercise.keys.filter(it => clip.is_active(it.frame)) {
    var pose = copy keyframe.pose
    place = pose.place(clip.part).moved(across, up)
    if clip.part == :hips {
      pose = pose_around_trunk(exercise, keyframe.frame, pose, place, pose.lean)
    } else {
      pose.put(clip.part, place)
    }

    exercise.set_pose(keyframe.frame, pose)
  }
}

// Where a part that's at this place would be with no tilt, which is what its clip goes by.
pub fn level_place(exercise: Exercise, part: Part, number: Int, place: Point) -> Point {
  place.vector().minus(ankle_shift(tilt_at(exercise, part, number))).point()
}

// How far along a surface x is, or its nearer end.
fn along(exercise: Exercise, surface: Surface, x: Int) -> Int {
  (x - exercise.room.prop(surface).left).clamp(0, surface.length)
}

// These are the first and last frames that a clip could grow to.
fn earliest(exercise: Exercise, clip: Clip) -> Int {
  before = exercise.clips.filter(it => it.part == clip.part and it.last < clip.first)
  before.map(it => it.last + 1).max() else 0
}

fn latest(exercise: Exercise, clip: Clip) -> Int {
  after = exercise.clips.filter(it => it.part == clip.part and it.first > clip.last)
  after.map(it => it.first - 1).min() else exercise.last_frame
}
