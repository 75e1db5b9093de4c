part of exercise

// An exercise that's whole, but may have values that no field allows. Two things are read as this:
// all that the first version saved, since it didn't limit those values, and an exercise of today's
// version that the browser kept with such a value. Only the second can have a tilt.
pub type Unfitted {
  title: Text,
  limits: Limits,
  last_frame: Ending,
  room: Room,
  keys: List<Keyframe>,
  clips: List<Clip>,
}
  claim @keys.size > 0 and every keyframe in @keys { keyframe.frame <= @last_frame }
  // allow(slow-guard): only one key pose for each frame can pass, and the test stops at a failure.
  claim every later in 0..@keys.size {
    every earlier in 0..later { @keys[earlier].frame < @keys[later].frame }
  }
  claim every clip in @clips { is_sound(clip, @room, @last_frame) }
  // allow(slow-guard): only five clips for each frame can pass, and the test stops at a failure.
  claim every later in 0..@clips.size {
    every earlier in 0..later { not @clips[earlier].clashes_with(@clips[later]) }
  }

pub Unfitted is Json

// Refusing it would lose the work done on it, so each value becomes the nearest that's allowed.
pub fn fitted(was: Unfitted) -> Exercise {
  claim result.clips == was.clips and result.last_frame == was.last_frame
  claim if was.limits.are_allowed() { result.limits == was.limits }
  claim if was.room.is_allowed() { result.room == was.room }

  limits = Limits {
    trunk: nearest_range(was.limits.trunk, :trunk),
    hip: nearest_range(was.limits.hip, :hip),
    knee: nearest_range(was.limits.knee, :knee),
    ankle: nearest_range(was.limits.ankle, :ankle),
    shoulder: nearest_range(was.limits.shoulder, :shoulder),
    elbow: nearest_range(was.limits.elbow, :elbow),
  }

  room = Room {
    seat: Surface.seat.nearest_allowed(was.room.seat),
    step: Surface.step.nearest_allowed(was.room.step),
    rail: Surface.rail.nearest_allowed(was.room.rail),
  }

  keys = was.keys.map(it => Keyframe {
    frame: it.frame,
    pose: Pose {
      ..it.pose,
      lean: Joint.trunk.nearest_allowed(it.pose.lean),
      near_tilt: nearest_tilt(it.pose.near_tilt),
      far_tilt: nearest_tilt(it.pose.far_tilt),
    },
    caption: it.caption.first_chars(longest_caption),
  })

  title = was.title.first_chars(longest_title)
  Exercise { title, limits, last_frame: was.last_frame, room, keys, clips: was.clips }
}

fn nearest_range(range: Range, joint: Joint) -> Range {
  Range { low: joint.nearest_allowed(range.low), high: joint.nearest_allowed(range.high) }
}
