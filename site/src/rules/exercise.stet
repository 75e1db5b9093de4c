// An exercise is the whole document. Its claims hold after any edit, and are tested when one is
// read from a file.
import json { Json }
import ./body { Part }
import ./joints { Joint, Limits, Range, is_allowed_lean }
import ./room { Prop, Room, Surface, top_of }
import ./timeline { Clip, FrameNumber, Keyframe, Pose, frames_a_second, most_frames, nearest_tilt }

part fitting, retiming

pub type Ending = Int where frames_a_second <= it <= most_frames

pub const longest_title = 60
pub const longest_caption = 70

pub type Exercise {
  pub readonly title: Text,
  pub readonly limits: Limits,
  pub readonly last_frame: Ending,
  pub readonly room: Room,
  pub readonly keys: List<Keyframe>,
  pub readonly clips: List<Clip>,
}
  // There's always a key pose, and the key poses are in order, each on a frame of its own.
  claim @keys.size > 0 and every keyframe in @keys { keyframe.frame <= @last_frame }
  // allow(slow-guard): only one key pose for each frame can pass, and the test stops at a failure.
  claim every later in 0..@keys.size {
    every earlier in 0..later { @keys[earlier].frame < @keys[later].frame }
  }
  // A contact is with something that's in the room, and no part is in two places at once.
  claim every clip in @clips { is_sound(clip, @room, @last_frame) }
  // allow(slow-guard): only five clips for each frame can pass, and the test stops at a failure.
  claim every later in 0..@clips.size {
    every earlier in 0..later { not @clips[earlier].clashes_with(@clips[later]) }
  }
  // Nothing is beyond what its field allows.
  claim @limits.are_allowed()
  claim @room.is_allowed()
  claim every keyframe in @keys { is_allowed_lean(keyframe.pose.lean) }
  claim every keyframe in @keys { keyframe.pose.has_allowed_tilts() }
  claim @title.char_count() <= longest_title
  claim every keyframe in @keys { keyframe.caption.char_count() <= longest_caption }

pub Exercise is Json {
  is_saved = true
  version = 2

  fn upgrade(take old: Unfitted) -> Exercise { fitted(old) }
}

fn is_sound(clip: Clip, room: Room, last_frame: Int) -> Bool {
  clip.first <= clip.last <= last_frame
    and room.offers(clip.part, clip.surface)
    and clip.along <= clip.surface.length
}

// The claims above share `clashes_with` and `is_sound` with the edits, so these say what must never
// happen without them.
pub proof fn contacts_are_real(exercise: Exercise, frame: Int) {
  spec clips = exercise.clips
  claim every i, a in clips {
    every j, b in clips {
      if a.part == b.part and a.first <= frame <= a.last and b.first <= frame <= b.last { i == j }
    }
  }

  claim every clip in clips {
    match clip.surface {
      :floor => true
      :step => exercise.room.step.is_present
      :seat => exercise.room.seat.is_present and clip.part is not :near_foot | :far_foot
      :rail => exercise.room.rail.is_present and clip.part is :near_hand | :far_hand
    }
  }
}

// The claims above take their bounds from the tables that the fields use, so this says them again.
pub proof fn values_are_in_range(exercise: Exercise) {
  spec limits = exercise.limits
  claim lies_within(limits.trunk, -45, 100) and lies_within(limits.hip, -45, 160)
  claim lies_within(limits.knee, 0, 160) and lies_within(limits.ankle, -70, 50)
  claim lies_within(limits.shoulder, -90, 180) and lies_within(limits.elbow, 0, 160)

  spec room = exercise.room
  claim 300 <= room.seat.top <= 650 and 50 <= room.step.top <= 300 and 650 <= room.rail.top <= 1300
  claim every surface: Surface {
    0 <= top_of(surface, room).left and top_of(surface, room).right <= 2400
  }

  claim exercise.title.char_count() <= 60
  claim every keyframe in exercise.keys {
    -45 <= keyframe.pose.lean <= 100 and keyframe.caption.char_count() <= 70
  }

  claim every keyframe in exercise.keys {
    -90 <= keyframe.pose.near_tilt <= 90 and -90 <= keyframe.pose.far_tilt <= 90
  }
}

spec fn lies_within(range: Range, low: Int, high: Int) -> Bool {
  low <= range.low <= range.high <= high
}

pub fn Exercise.new(title: Str, last_frame: Ending, room: Room, pose: Pose) -> Exercise {
  require title.char_count() <= longest_title, room.is_allowed(), is_allowed_lean(pose.lean)
  require pose.has_allowed_tilts()

  keys: List<Keyframe> = [Keyframe { frame: 0, pose }]
  Exercise { title, limits: Limits {}, last_frame, room, keys, clips: [] }
}

pub fn Exercise.set_title(edit self, title: Str) { @title = title.first_chars(longest_title) }

pub fn Exercise.set_low(edit self, joint: Joint, degrees: Int) { @limits.set_low(joint, degrees) }
pub fn Exercise.set_high(edit self, joint: Joint, degrees: Int) { @limits.set_high(joint, degrees) }
pub fn Exercise.reset_limits(edit self) { @limits = Limits {} }

pub fn Exercise.key_at(self, frame: Int) -> Int? { @keys.find_where(it => it.frame == frame) }

pub fn Exercise.key_pose(self, frame: Int) -> Pose? {
  // The claims about advice call this too, so it has to keep its meaning.
  claim (result is none) == every keyframe in @keys { keyframe.frame != frame }
  claim every keyframe in @keys {
    if keyframe.frame == frame { result == keyframe.pose }
  }

  @keys[try @key_at(frame)].pose
}

pub fn Exercise.clip_at(self, part: Part, frame: Int) -> Int? {
  @clips.find_where(clip => clip.part == part and clip.is_active(frame))
}

// Only a free hand goes along with the trunk.
pub fn Exercise.is_carried(self, part: Part, frame: Int) -> Bool {
  part.is_hand() and @clip_at(part, frame) is none
}

// Changes the key pose on this frame, or adds one.
pub fn Exercise.set_pose(edit self, frame: FrameNumber, pose: Pose) {
  require frame <= @last_frame, is_allowed_lean(pose.lean), pose.has_allowed_tilts()

  claim is_reposed(self, old self, frame)
  claim every keyframe in @keys {
    if keyframe.frame == frame { keyframe.pose == pose }
  }

  index = @keys.find_where(it => it.frame >= frame) else @keys.size
  if index < @keys.size and @keys[index].frame == frame {
    @keys[index].pose = pose
  } else {
    @keys.insert(index, Keyframe { frame, pose })
  }
}

// There's a key pose on this frame, with any caption that it had, and all else is as it was.
pub spec fn is_reposed(after: Exercise, before: Exercise, frame: Int) -> Bool {
  has_same_setting(after, before)
    and after.clips == before.clips
    and (any keyframe in after.keys { keyframe.frame == frame })
    and (every keyframe in before.keys { keyframe.frame == frame or after.keys.has(keyframe) })
    and every keyframe in after.keys {
      if keyframe.frame == frame {
        keeps_caption(keyframe, before)
      } else {
        before.keys.has(keyframe)
      }
    }
}

spec fn keeps_caption(keyframe: Keyframe, before: Exercise) -> Bool {
  (every was in before.keys {
    if was.frame == keyframe.frame { was.caption == keyframe.caption }
  }) and (keyframe.caption == "" or any was in before.keys { was.frame == keyframe.frame })
}

pub spec fn has_same_setting(a: Exercise, b: Exercise) -> Bool {
  a.title == b.title and a.limits == b.limits and a.last_frame == b.last_frame and a.room == b.room
}

pub fn Exercise.set_caption(edit self, frame: Int, caption: Str) {
  if @key_at(frame) is some(index) { @keys[index].caption = caption.first_chars(longest_caption) }
}

// The only key pose can't be removed.
pub fn Exercise.remove_key(edit self, frame: Int) {
  if @keys.size > 1 and @key_at(frame) is some(index) { _ = @keys.remove(index) }
}

// A key pose stops short of its neighbors.
pub fn Exercise.move_key(edit self, index: Size, to: Int) {
  require index < @keys.size

  earliest = if index == 0 { 0 } else { @keys[index - 1].frame + 1 }
  latest = if index + 1 == @keys.size { @last_frame } else { @keys[index + 1].frame - 1 }
  @keys[index].frame = to.clamp(earliest, latest)
}

// Returns false if there's no room for the clip.
pub fn Exercise.add_clip(edit self, clip: Clip) -> Bool {
  claim if result { @clips == old @clips + [clip] } else { identical(self, old self) }

  if not is_sound(clip, @room, @last_frame) { return false }
  if @clips.any(other => other.clashes_with(clip)) { return false }
  @clips.push(clip)
  true
}

// Returns false if there's no room for the changed clip.
pub fn Exercise.set_clip(edit self, index: Size, clip: Clip) -> Bool {
  require index < @clips.size

  claim if result { @clips[index] == clip } else { identical(self, old self) }

  if not is_sound(clip, @room, @last_frame) { return false }
  if @clips.size.any_below(i => i != index and @clips[i].clashes_with(clip)) { return false }
  @clips[index] = clip
  true
}

pub fn Exercise.remove_clip(edit self, index: Size) {
  require index < @clips.size

  _ = @clips.remove(index)
}

// Taking a prop out of the room takes its contacts with it.
pub fn Exercise.set_prop(edit self, surface: Surface, prop: Prop) {
  @room.set(surface, surface.nearest_allowed(prop))
  for index in reverse 0..@clips.size {
    if not @room.offers(@clips[index].part, @clips[index].surface) { _ = @clips.remove(index) }
  }
}

// The timeline can't end before its last key pose, or before a clip has begun.
pub fn Exercise.earliest_ending(self) -> Ending {
  claim every keyframe in @keys { keyframe.frame <= result }
  claim every clip in @clips { clip.first <= result }

  var earliest: Ending = max(frames_a_second, @keys[@keys.size - 1].frame)
  for clip in @clips { earliest = max(earliest, clip.first) }
  earliest
}

// A contact that lasted to the end still does.
pub fn Exercise.end_at(edit self, wanted: Int) {
  ending = wanted.clamp(@earliest_ending(), most_frames)
  previous = @last_frame
  @clips = @clips.map(clip => {
    Clip { ..clip, last: if clip.last == previous { ending } else { min(clip.last, ending) } }
  })

  @last_frame = ending
}
