// Works out the figure's posture on any frame.
//
// Each part travels along a track of stops. It stops at both ends of each of its clips, and at each
// key pose that no clip covers. So it leaves from just where it was planted, and lands just where
// it's planted next, wherever the key poses are.
import ./body { Part }
import ./exercise { Exercise }
import ./geometry { Vector, turned_near }
import ./joints { LegAngles, Posture, is_leg_within, is_within }
import ./reach { LegAim, aim_leg, solve_arm, solve_leg }
import ./timeline { Clip, shoulder_above }

// A hand's place is measured from the shoulder, so that a free arm goes along with the trunk.
data Stop { frame: Int, place: Vector, clip: Clip? = none }

pub type Motion { pub readonly exercise: Exercise, tracks: Map<Part, List<Stop>> = Map() }

pub fn Motion.new(exercise: Exercise) -> Motion {
  claim identical(result.exercise, exercise)

  var motion = Motion { exercise }

  // The hands come last, since finding the shoulder takes the other three tracks.
  for part in [Part.hips, Part.near_foot, Part.far_foot, Part.near_hand, Part.far_hand] {
    track = motion.track(part)
    motion.tracks[part] = track
  }

  motion
}

pub fn Motion.posture(self, frame: Int) -> Posture {
  claim is_within(result, @exercise.limits)

  limits = @exercise.limits
  hips = @place(:hips, frame)
  (near, far) = (@aim(:near_foot, frame), @aim(:far_foot, frame))
  lean = limits.trunk.nearest(@lean(frame, near, far))
  shoulder = shoulder_above(hips, lean)
  Posture {
    hips: hips.point(),
    lean,
    near_leg: @leg(:near_foot, frame, near, lean),
    far_leg: @leg(:far_foot, frame, far, lean),
    near_arm: solve_arm(@hand(:near_hand, frame, shoulder), lean, limits),
    far_arm: solve_arm(@hand(:far_hand, frame, shoulder), lean, limits),
  }
}

// A tilt eases from one key pose to the next, whether or not the foot is planted.
pub fn tilt_at(exercise: Exercise, part: Part, frame: Int) -> F64 {
  (from, to, share) = around(exercise.keys, frame, it => it.frame)
  F64(from.pose.tilt(part)) + F64(to.pose.tilt(part) - from.pose.tilt(part)) * share
}

// With the heel up, a planted foot's toes lie flat.
fn Motion.leg(self, foot: Part, frame: Int, aim: LegAim, lean: F64) -> LegAngles {
  claim is_leg_within(result, @exercise.limits)

  tilt = tilt_at(@exercise, foot, frame)
  leg = solve_leg(aim, lean, @exercise.limits, tilt: tilt)
  if tilt == 0.0 or not @is_planted(foot, frame) { return leg }
  LegAngles { ..leg, toes: max(min(leg.tilt(lean), tilt), 0.0) }
}

fn Motion.track(self, part: Part) -> List<Stop> {
  var stops = List<Stop>()
  for keyframe in @exercise.keys {
    if @is_planted(part, keyframe.frame) { continue }
    wanted = keyframe.pose.place(part).vector()
    place = if part.is_hand() { wanted.minus(keyframe.pose.shoulder()) } else { wanted }
    stops.push(Stop { frame: keyframe.frame, place })
  }

  for clip in @exercise.clips {
    if clip.part != part { continue }
    for frame in [clip.first, clip.last] {
      target = @target(clip, frame)
      place = if part.is_hand() { target.minus(@shoulder(frame)) } else { target }
      stops.push(Stop { frame, place, clip })
    }
  }

  stops.sorted_by(stop => stop.frame)
}

fn Motion.target(self, clip: Clip, frame: Int) -> Vector {
  clip.target(@exercise.room, tilt_at(@exercise, clip.part, frame))
}

fn Motion.is_planted(self, part: Part, frame: Int) -> Bool {
  @exercise.clip_at(part, frame) is not none
}

fn Motion.aim(self, foot: Part, frame: Int) -> LegAim {
  aim_leg(@place(foot, frame).minus(@place(:hips, frame)), @exercise.limits)
}

// The trunk gives way before a leg does, so it only leans as far as the hips' limits allow. If the
// two legs disagree, a planted one has the last word.
fn Motion.lean(self, frame: Int, near: LegAim, far: LegAim) -> F64 {
  (from, to, share) = around(@exercise.keys, frame, it => it.frame)
  var lean = F64(from.pose.lean) + F64(to.pose.lean - from.pose.lean) * share
  range = @exercise.limits.hip
  for foot in [Part.far_foot, Part.near_foot].sorted_by(it => @is_planted(it, frame)) {
    aim = if foot == :near_foot { near } else { far }

    // A direction is only known to within a whole turn, which matters once a foot is over the hips.
    thigh = turned_near(aim.thigh, range.middle() - lean)
    allowed = range.nearest(thigh + lean) - thigh
    if not allowed.is_near(lean, rounding_error) { lean = allowed }
  }

  lean
}

// Sums of angles are off by less than this. A lean that no limit stops has to come out exactly as
// it was posed, since that's how the advice tells that the figure takes it.
const rounding_error = 1e-9

fn Motion.shoulder(self, frame: Int) -> Vector {
  lean = @lean(frame, @aim(:near_foot, frame), @aim(:far_foot, frame))
  shoulder_above(@place(:hips, frame), @exercise.limits.trunk.nearest(lean))
}

// The hips and the feet go straight from one stop to the next. A planted foot turns where it is.
fn Motion.place(self, part: Part, frame: Int) -> Vector {
  (from, to, share) = @stops_around(part, frame)
  if from.clip is some(clip) and clip.is_active(frame) { return @target(clip, frame) }
  from.place.part_way(to.place, share)
}

// A free hand swings round the shoulder, by way of the front.
fn Motion.hand(self, part: Part, frame: Int, shoulder: Vector) -> Vector {
  if @exercise.clip_at(part, frame) is some(index) {
    return @exercise.clips[index].anchor(@exercise.room).vector().minus(shoulder)
  }

  (from, to, share) = @stops_around(part, frame)
  start = turned_near(from.place.direction(), middle_of_swing)
  end = turned_near(to.place.direction(), middle_of_swing)
  length = from.place.length() + (to.place.length() - from.place.length()) * share
  Vector.toward(start + (end - start) * share, length)
}

const middle_of_swing = 45.0

fn Motion.stops_around(self, part: Part, frame: Int) -> (Stop, Stop, F64) {
  around(@tracks.get(part) else panic("the track isn't laid yet"), frame, it => it.frame)
}

// Finds the items on either side of a frame, and how far it has come from one to the other. That
// share eases in and out. Before the first item and after the last, nothing moves.
fn around<T: Copy>(items: [T], frame: Int, frame_of: fn(T) -> Int) -> (T, T, F64) {
  next = items.partition_point(item => frame_of(item) <= frame)
  (from, to) = (items[max(next - 1, 0)], items[min(next, items.size - 1)])
  if frame_of(from) == frame_of(to) { return (from, to, 0.0) }
  time = F64(frame - frame_of(from)) / F64(frame_of(to) - frame_of(from))
  (from, to, time * time * (3.0 - 2.0 * time))
}
