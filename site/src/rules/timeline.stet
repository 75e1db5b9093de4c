// The things that go on the timeline: key poses, and clips for contact.
import json { Json }
import ./body { Foot, Part, trunk_length }
import ./foot { ankle_shift }
import ./geometry { Point, Vector }
import ./joints { Degrees }
import ./room { Across, Room, Surface, top_of }

pub const frames_a_second = 20
pub const most_frames = 15 * frames_a_second

pub type FrameNumber = Int where 0 <= it <= most_frames

pub fn seconds(frame: Int) -> F64 { F64(frame) / F64(frames_a_second) }

// The bound is far outside the room. It only keeps a damaged file from overflowing a sum.
const farthest = 10_000
pub type Place = Point where -farthest <= it.x <= farthest and -farthest <= it.y <= farthest

pub fn nearest_place(to: Point) -> Place {
  Point { x: to.x.clamp(-farthest, farthest), y: to.y.clamp(-farthest, farthest) }
}

// A foot's tilt is from level. Above 0 its heel is up, and below 0 its toes are.
pub const steepest_tilt = 90

pub fn nearest_tilt(degrees: Int) -> Degrees { degrees.clamp(-steepest_tilt, steepest_tilt) }

// A pose says where each part is wanted. The solver finds the knees and elbows.
pub data Pose {
  lean: Degrees,
  hips: Place,
  near_foot: Place,
  far_foot: Place,
  near_hand: Place,
  far_hand: Place,
  near_tilt: Degrees = 0,
  far_tilt: Degrees = 0,
}

// Only a foot tilts.
pub fn Pose.tilt(self, part: Part) -> Degrees {
  match part {
    :near_foot => @near_tilt
    :far_foot => @far_tilt
    else => 0
  }
}

pub fn Pose.set_tilt(edit self, foot: Foot, degrees: Int) {
  tilt = nearest_tilt(degrees)
  if foot == :near_foot { @near_tilt = tilt } else { @far_tilt = tilt }
}

pub fn Pose.has_allowed_tilts(self) -> Bool {
  -steepest_tilt <= @near_tilt <= steepest_tilt and -steepest_tilt <= @far_tilt <= steepest_tilt
}

pub fn Pose.place(self, part: Part) -> Point {
  match part {
    :near_hand => @near_hand
    :far_hand => @far_hand
    :hips => @hips
    :near_foot => @near_foot
    :far_foot => @far_foot
  }
}

pub fn Pose.put(edit self, part: Part, to: Point) {
  place = nearest_place(to)
  match part {
    :near_hand => @near_hand = place
    :far_hand => @far_hand = place
    :hips => @hips = place
    :near_foot => @near_foot = place
    :far_foot => @far_foot = place
  }
}

pub fn shoulder_above(hips: Vector, lean: F64) -> Vector {
  hips.plus(Vector.toward(180.0 - lean, F64(trunk_length)))
}

pub fn Pose.shoulder(self) -> Vector { shoulder_above(@hips.vector(), F64(@lean)) }

pub data Keyframe { frame: FrameNumber, pose: Pose, caption: Text = "" }
pub Keyframe is Json

// A clip plants a part from its first frame through its last. `along` is measured from the
// surface's left end, so a contact moves with its furniture.
pub data Clip { part: Part, surface: Surface, along: Across, first: FrameNumber, last: FrameNumber }
pub Clip is Json

pub fn Clip.is_active(self, frame: Int) -> Bool { @first <= frame <= @last }

pub fn Clip.clashes_with(self, other: Clip) -> Bool {
  @part == other.part and @first <= other.last and other.first <= @last
}

// Where the clip holds its part's joint.
pub fn Clip.anchor(self, room: Room) -> Point {
  claim (result.x, result.y) == place_of(self, room)

  prop = room.prop(@surface)
  Point { x: prop.left + @along, y: prop.top + @part.clearance }
}

// Where that joint is wanted at a tilt. Only a foot has one that isn't 0.
pub fn Clip.target(self, room: Room, tilt: F64) -> Vector {
  level = @anchor(room).vector()
  if tilt == 0.0 { level } else { level.plus(ankle_shift(tilt)) }
}

// Where a planted part belongs: a palm 25 mm above its surface, the hips 95 and an ankle 80.
pub spec fn place_of(clip: Clip, room: Room) -> (Int, Int) {
  top = top_of(clip.surface, room)
  above = match clip.part {
    :near_hand | :far_hand => 25
    :hips => 95
    :near_foot | :far_foot => 80
  }

  (top.left + clip.along, top.height + above)
}
