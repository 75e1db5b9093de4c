// Works out the figure's posture on any frame.
//
// Each part travels along a track of stops. It stops at both ends of each of its clips, and at each
// key pose that no clip covers. So it leaves from just where it was planted, and lands just where
// it's planted next, wherever the key poses are.
import ./body { Part }
import ./exercise { Exercise }
import ./foot { FootPlace, Stride, clear_of, with_flat_toes }
import ./geometry { Vector, turned_near }
import ./joints { LegAngles, Posture, is_leg_within, is_within }
import ./reach { LegAim, Reach, aim_leg, solve_arm, solve_leg }
import ./timeline { Clip, shoulder_above }

// A hand's stop also has its reach from the shoulder, so that a free arm goes along with the trunk.
data Stop { frame: Int, place: Vector, clip: Clip? = none, reach: Reach? = none }

pub type Motion { pub readonly exercise: Exercise, tracks: Map<Part, List<Stop>> = Map() }

pub fn Motion.new(exercise: Exercise) -> Motion {
  claim identical(result.exercise, exercise)

  var motion = Motion { exercise }

  // The hands come last, since finding the shoulder takes the other three tracks.
  for part in [Part.hips, Part.near_foot, Part.far_foot, Part.near_hand, Part.far_hand] {
    track = motion.track(part)
    motion.tracks[part] = track
  }

  motion
}

pub fn Motion.posture(self, frame: Int) -> Posture {
  claim is_within(result, @exercise.limits)

  limits = @exercise.limits
  hips = @place(:hips, frame)
  (near, far) = (@aim(:near_foot, frame), @aim(:far_foot, frame))
  lean = limits.trunk.nearest(@lean(frame, near, far))
  shoulder = shoulder_above(hips, lean)
  Posture {
    hips: hips.point(),
    lean,
    near_leg: @leg(:near_foot, frame, near, lean),
    far_leg: @leg(:far_foot, frame, far, lean),
    near_arm: solve_arm(@hand(:near_hand, frame, shoulder, lean), lean, limits),
    far_arm: solve_arm(@hand(:far_hand, frame, shoulder, lean), lean, limits),
  }
}

// Where a part is wanted, whether or not it can get there. A free hand's place is measured from the
// shoulder.
pub fn Motion.wanted(self, part: Part, frame: Int) -> Vector {
  if not @exercise.is_carried(part, frame) { return @place(part, frame) }
  @swing(part, frame, @shown_lean(frame))
}

// A tilt eases from one key pose to the next, whether or not the foot is planted.
pub fn tilt_at(exercise: Exercise, part: Part, frame: Int) -> F64 {
  claim every keyframe in exercise.keys {
    if keyframe.frame == frame { result == F64(keyframe.pose.tilt(part)) }
  }

  claim if every keyframe in exercise.keys { keyframe.pose.tilt(part) == 0 } { result == 0.0 }

  if not part.is_foot() { return 0.0 }
  (from, to, share) = around(exercise.keys, frame, it => it.frame)
  F64(from.pose.tilt(part)) + F64(to.pose.tilt(part) - from.pose.tilt(part)) * share
}

fn Motion.leg(self, foot: Part, frame: Int, aim: LegAim, lean: F64) -> LegAngles {
  claim is_leg_within(result, @exercise.limits)

  tilt = tilt_at(@exercise, foot, frame)
  leg = solve_leg(aim, lean, @exercise.limits, tilt: tilt)
  if tilt == 0.0 or not @exercise.clips.any(it => it.part == foot) { return leg }
  if @is_planted(foot, frame) { return with_flat_toes(leg, lean, tilt) }

  (from, to, share) = @stops_around(foot, frame)
  stride = Stride { from: @foot_at(foot, from), to: @foot_at(foot, to), share }
  ground = stride.ground(FootPlace { ankle: @place(foot, frame), tilt }, @exercise.room)
  clear_of(ground - @place(:hips, frame).y, leg, lean, tilt, @exercise.limits)
}

fn Motion.foot_at(self, foot: Part, stop: Stop) -> FootPlace {
  tilt = tilt_at(@exercise, foot, stop.frame)
  FootPlace { ankle: stop.place, tilt, planted_on: stop.clip?.surface }
}

fn Motion.track(self, part: Part) -> List<Stop> {
  var stops = List<Stop>()
  limits = @exercise.limits
  for keyframe in @exercise.keys {
    if @is_planted(part, keyframe.frame) { continue }
    var stop = Stop { frame: keyframe.frame, place: keyframe.pose.place(part).vector() }
    if part.is_hand() {
      stop.reach =
        Reach(stop.place.minus(keyframe.pose.shoulder()), @shown_lean(stop.frame), limits)
    }

    stops.push(stop)
  }

  for clip in @exercise.clips {
    if clip.part != part { continue }
    for frame in [clip.first, clip.last] {
      var stop = Stop { frame, place: @target(clip, frame), clip }
      if part.is_hand() {
        lean = @shown_lean(frame)
        stop.reach =
          Reach(stop.place.minus(shoulder_above(@place(:hips, frame), lean)), lean, limits)
      }

      stops.push(stop)
    }
  }

  stops.sorted_by(stop => stop.frame)
}

fn Motion.target(self, clip: Clip, frame: Int) -> Vector {
  clip.target(@exercise.room, tilt_at(@exercise, clip.part, frame))
}

fn Motion.is_planted(self, part: Part, frame: Int) -> Bool {
  @exercise.clip_at(part, frame) is not none
}

fn Motion.aim(self, foot: Part, frame: Int) -> LegAim {
  aim_leg(@place(foot, frame).minus(@place(:hips, frame)), @exercise.limits)
}

// The trunk gives way before a leg does, so it only leans as far as the hips' limits allow. If the
// two legs disagree, a planted one has the last word.
fn Motion.lean(self, frame: Int, near: LegAim, far: LegAim) -> F64 {
  (from, to, share) = around(@exercise.keys, frame, it => it.frame)
  var lean = F64(from.pose.lean) + F64(to.pose.lean - from.pose.lean) * share
  range = @exercise.limits.hip
  for foot in [Part.far_foot, Part.near_foot].sorted_by(it => @is_planted(it, frame)) {
    aim = if foot == :near_foot { near } else { far }

    // A direction is only known to within a whole turn, which matters once a foot is over the hips.
    thigh = turned_near(aim.thigh, range.middle() - lean)
    allowed = range.nearest(thigh + lean) - thigh
    if not allowed.is_near(lean, rounding_error) { lean = allowed }
  }

  lean
}

// Sums of angles are off by less than this. A lean that no limit stops has to come out exactly as
// it was posed, since that's how the advice tells that the figure takes it.
const rounding_error = 1e-9

fn Motion.shown_lean(self, frame: Int) -> F64 {
  @exercise.limits.trunk.nearest(@lean(frame, @aim(:near_foot, frame), @aim(:far_foot, frame)))
}

// The hips and the feet go straight from one stop to the next. A planted foot turns where it is.
fn Motion.place(self, part: Part, frame: Int) -> Vector {
  (from, to, share) = @stops_around(part, frame)
  if from.clip is some(clip) and clip.is_active(frame) { return @target(clip, frame) }
  from.place.part_way(to.place, share)
}

fn Motion.hand(self, part: Part, frame: Int, shoulder: Vector, lean: F64) -> Vector {
  index = @exercise.clip_at(part, frame) else return @swing(part, frame, lean)
  @exercise.clips[index].anchor(@exercise.room).vector().minus(shoulder)
}

// A free hand swings round the shoulder, the way that the shoulder allows.
fn Motion.swing(self, part: Part, frame: Int, lean: F64) -> Vector {
  (from, to, share) = @stops_around(part, frame)
  (some(start), some(end)) = (from.reach, to.reach) else panic("only a hand swings")
  start.part_way(end, share, lean, @exercise.limits)
}

fn Motion.stops_around(self, part: Part, frame: Int) -> (Stop, Stop, F64) {
  around(@tracks.get(part) else panic("the track isn't laid yet"), frame, it => it.frame)
}

// Finds the items on either side of a frame, and how far it has come from one to the other. That
// share eases in and out. Before the first item and after the last, nothing moves.
fn around<T: Copy>(items: [T], frame: Int, frame_of: fn(T) -> Int) -> (T, T, F64) {
  next = items.partition_point(item => frame_of(item) <= frame)
  (from, to) = (items[max(next - 1, 0)], items[min(next, items.size - 1)])
  if frame_of(from) == frame_of(to) { return (from, to, 0.0) }
  time = F64(frame - frame_of(from)) / F64(frame_of(to) - frame_of(from))
  (from, to, time * time * (3.0 - 2.0 * time))
}
