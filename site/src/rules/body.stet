// The bones of an adult who is 1.70 m tall, and where their weight is.
import json { Json }
import ./geometry {
  Point, are_apart, bone_end, hundredths, is_aimed, measured, other_side, squared_distance,
}
import ./joints {
  ArmAngles, LegAngles, Limits, Posture, Range, is_arm_within, is_leg_within, is_within,
}

part proofs/angles
part proofs/toes

pub const trunk_length = 490
pub const thigh_length = 415
pub const shin_length = 415
pub const upper_arm_length = 310
pub const forearm_length = 320  // This runs to the middle of the palm.
pub const sole_length = 250
pub const heel_to_ball = 180
pub const toes_length = sole_length - heel_to_ball
const neck_length = 195  // This runs from the shoulder to the middle of the head.

// With the foot flat, the heel is this far below and behind the ankle.
pub const ankle_height = 80
pub const heel_setback = 60
const heel_length = 100
const heel_direction = -36.87

// These are the parts that can rest on something. `clearance` is how far above the surface the
// part's own joint then is.
pub table Part | label: Str  | clearance: Int {
  near_hand    | "Near hand" | 25
  far_hand     | "Far hand"  | 25
  hips         | "Hips"      | 95
  near_foot    | "Near foot" | ankle_height
  far_foot     | "Far foot"  | ankle_height
}

pub Part is Json

pub type Foot = Part where it is :near_foot | :far_foot
pub const feet: List<Foot> = [:near_foot, :far_foot]

pub fn Part.is_foot(self) -> Bool { self is :near_foot | :far_foot }
pub fn Part.is_hand(self) -> Bool { self is :near_hand | :far_hand }

// `toe` is the foot's tip, and `is_bent` says whether the foot bends at its ball.
pub data Leg { knee: Point, ankle: Point, heel: Point, ball: Point, toe: Point, is_bent: Bool }
pub data Arm { elbow: Point, hand: Point }

spec fn is_whole_leg(hips: Point, leg: Leg) -> Bool {
  are_apart(hips, leg.knee, thigh_length)
    and are_apart(leg.knee, leg.ankle, shin_length)
    and are_apart(leg.ankle, leg.heel, heel_length)
    and are_apart(leg.heel, leg.ball, 180)
    and 69 * 69 < squared_distance(leg.ball, leg.toe) < 71 * 71
    and (leg.is_bent or are_apart(leg.heel, leg.toe, 250))
}

spec fn is_whole_arm(shoulder: Point, arm: Arm) -> Bool {
  are_apart(shoulder, arm.elbow, upper_arm_length)
    and are_apart(arm.elbow, arm.hand, forearm_length)
}

// The angles between the bones, measured from the joints' places alone, are within the limits.
pub spec fn measures_within(body: Skeleton, limits: Limits) -> Bool {
  opaque

  down_the_trunk = measured(body.hips, body.shoulder) - 18_000
  reads_within(-down_the_trunk, limits.trunk)
    and leg_measures_within(body.hips, body.near_leg, down_the_trunk, limits)
    and leg_measures_within(body.hips, body.far_leg, down_the_trunk, limits)
    and arm_measures_within(body.shoulder, body.near_arm, down_the_trunk, limits)
    and arm_measures_within(body.shoulder, body.far_arm, down_the_trunk, limits)
}

spec fn leg_measures_within(hips: Point, leg: Leg, trunk: Int, limits: Limits) -> Bool {
  (thigh, shin) = (measured(hips, leg.knee), measured(leg.knee, leg.ankle))
  reads_within(thigh - trunk, limits.hip)
    and reads_within(thigh - shin, limits.knee)
    and reads_within(measured(leg.heel, leg.ball) - shin - 9000, limits.ankle)
}

spec fn arm_measures_within(shoulder: Point, arm: Arm, trunk: Int, limits: Limits) -> Bool {
  upper_arm = measured(shoulder, arm.elbow)
  reads_within(upper_arm - trunk, limits.shoulder)
    and reads_within(measured(arm.elbow, arm.hand) - upper_arm, limits.elbow)
}

// Give or take whole turns, an angle in hundredths is in the range, or within a degree of it, since
// the joints are rounded to millimeters.
spec fn reads_within(angle: Int, range: Range) -> Bool {
  (low, high) = (100 * (range.low - 1), 100 * (range.high + 1))
  (angle - low).floor_mod(36_000) <= high - low
}

// Every figure that's drawn or judged is a Skeleton, and none can have a bone of the wrong length.
pub type Skeleton {
  pub readonly hips: Point,
  pub readonly shoulder: Point,
  pub readonly head: Point,
  pub readonly near_leg: Leg,
  pub readonly far_leg: Leg,
  pub readonly near_arm: Arm,
  pub readonly far_arm: Arm,
}
  claim are_apart(@hips, @shoulder, trunk_length) and are_apart(@shoulder, @head, neck_length)
  claim is_whole_leg(@hips, @near_leg) and is_whole_leg(@hips, @far_leg)
  claim is_whole_arm(@shoulder, @near_arm) and is_whole_arm(@shoulder, @far_arm)

pub fn Skeleton.new(posture: Posture) -> Skeleton {
  claim every limits: Limits {
    if is_within(posture, limits) { measures_within(result, limits) }
  } by {
    aimed_body_is_within(result, posture, limits)
  }

  (hips, lean) = (posture.hips, posture.lean)
  shoulder = bone_end(hips, trunk_length, 180.0 - lean)
  Skeleton {
    hips,
    shoulder,
    // The head leans less than the trunk, as it does when someone keeps looking ahead.
    head: bone_end(shoulder, neck_length, 176.0 - lean * 0.6),
    near_leg: leg_from(hips, lean, posture.near_leg),
    far_leg: leg_from(hips, lean, posture.far_leg),
    near_arm: arm_from(shoulder, lean, posture.near_arm),
    far_arm: arm_from(shoulder, lean, posture.far_arm),
  }
}

fn leg_from(hips: Point, lean: F64, angles: LegAngles) -> Leg {
  claim is_whole_leg(hips, result) and is_leg_aimed(hips, result, lean, angles)

  thigh = angles.hip - lean
  shin = thigh - angles.knee
  to_sole = shin + angles.ankle  // This runs straight from the ankle to the sole.
  knee = bone_end(hips, thigh_length, thigh)
  ankle = bone_end(knee, shin_length, shin)
  heel = bone_end(ankle, heel_length, heel_direction + to_sole)
  if angles.toes != 0.0 {
    ball = bone_end(heel, heel_to_ball, 90.0 + to_sole)
    toe = bone_end(ball, toes_length, 90.0 + to_sole + angles.toes)
    return Leg { knee, ankle, heel, ball, toe, is_bent: true }
  }

  // A straight sole is rounded as one bone, so that its tip isn't off by two bones' rounding.
  toe = bone_end(heel, sole_length, 90.0 + to_sole)
  ball = ball_between(heel, toe)
  if not is_aimed(heel, ball, heel_to_ball, 90.0 + to_sole) { panic("the ball isn't on the sole") }
  Leg { knee, ankle, heel, ball, toe, is_bent: false }
}

// As with any bone, only the shorter side is rounded, and the longer one comes from Pythagoras.
fn ball_between(heel: Point, toe: Point) -> Point {
  proved require are_apart(heel, toe, sole_length)

  claim are_apart(heel, result, heel_to_ball)
  claim 69 * 69 < squared_distance(result, toe) < 71 * 71

  (x, y) = (toe.x - heel.x, toe.y - heel.y)
  short = (min(x.abs(), y.abs()) * heel_to_ball + sole_length / 2) / sole_length
  long = other_side(heel_to_ball, short)
  (across, up) = if x.abs() < y.abs() { (short, long) } else { (long, short) }
  proof toes_fit(min(x.abs(), y.abs()), max(x.abs(), y.abs()), short, long)
  ball = heel.moved(if x < 0 { -across } else { across }, if y < 0 { -up } else { up })
  prove (toe.x - ball.x) * (toe.x - ball.x) == (x.abs() - across) * (x.abs() - across)
  prove (toe.y - ball.y) * (toe.y - ball.y) == (y.abs() - up) * (y.abs() - up)
  ball
}

fn arm_from(shoulder: Point, lean: F64, angles: ArmAngles) -> Arm {
  claim is_whole_arm(shoulder, result) and is_arm_aimed(shoulder, result, lean, angles)

  upper_arm = angles.shoulder - lean
  elbow = bone_end(shoulder, upper_arm_length, upper_arm)
  Arm { elbow, hand: bone_end(elbow, forearm_length, upper_arm + angles.elbow) }
}

pub fn Skeleton.place(self, part: Part) -> Point {
  match part {
    :near_hand => @near_arm.hand
    :far_hand => @far_arm.hand
    :hips => @hips
    :near_foot => @near_leg.ankle
    :far_foot => @far_leg.ankle
  }
}

pub fn Skeleton.joints(self) -> List<Point> {
  var joints: List<Point> = [@hips, @shoulder, @head]
  for leg in [@near_leg, @far_leg] {
    joints.extend([leg.knee, leg.ankle, leg.heel, leg.ball, leg.toe])
  }

  for arm in [@near_arm, @far_arm] { joints.extend([arm.elbow, arm.hand]) }
  joints
}

// These two give each bone as its ends.
pub fn Skeleton.trunk_and_legs(self) -> List<(Point, Point)> {
  var bones: List<(Point, Point)> = [(@hips, @shoulder), (@shoulder, @head)]
  for leg in [@near_leg, @far_leg] {
    Leg { knee, ankle, heel, ball, toe, is_bent } = leg
    bones.extend([(@hips, knee), (knee, ankle), (ankle, heel)])
    if is_bent { bones.extend([(heel, ball), (ball, toe)]) } else { bones.push((heel, toe)) }
  }

  bones
}

pub fn Skeleton.arms(self) -> List<(Point, Point)> {
  [@near_arm, @far_arm].flat_map(arm => [(@shoulder, arm.elbow), (arm.elbow, arm.hand)])
}

// A segment has `weight` thousandths of the body's, centered `percent` of the way along it.
data Segment { from: Point, to: Point, weight: Int, percent: Int }

// The shares are rounded from Dempster's table of body segments.
fn Skeleton.segments(self) -> List<Segment> {
  var segments: List<Segment> = [
    Segment { from: @hips, to: @shoulder, weight: 497, percent: 50 },
    Segment { from: @shoulder, to: @head, weight: 81, percent: 100 },
  ]
  for leg in [@near_leg, @far_leg] {
    segments.push(Segment { from: @hips, to: leg.knee, weight: 100, percent: 43 })
    segments.push(Segment { from: leg.knee, to: leg.ankle, weight: 46, percent: 43 })
    segments.push(Segment { from: leg.ankle, to: leg.toe, weight: 15, percent: 40 })
  }

  for arm in [@near_arm, @far_arm] {
    segments.push(Segment { from: @shoulder, to: arm.elbow, weight: 28, percent: 44 })
    segments.push(Segment { from: arm.elbow, to: arm.hand, weight: 22, percent: 53 })
  }

  segments
}

pub fn Skeleton.center_of_weight(self) -> Point {
  claim is_center_of(result, self)

  var x = 0, y = 0
  for segment in @segments() {
    Segment { from, to, weight, percent } = segment
    x += weight * (from.x * (100 - percent) + to.x * percent)
    y += weight * (from.y * (100 - percent) + to.y * percent)
  }

  Point { x: (x + 50_000).floor_div(100_000), y: (y + 50_000).floor_div(100_000) }
}

// The center of weight is the point that the body's moments cancel about, to the nearest
// millimeter.
pub spec fn is_center_of(center: Point, body: Skeleton) -> Bool {
  opaque

  -50_000 <= moment(body, :across) - 100_000 * center.x < 50_000
    and -50_000 <= moment(body, :up) - 100_000 * center.y < 50_000
}

type Axis = across | up

// Dempster's shares are written out again here, so that a slip in `segments` breaks the proof.
spec fn moment(body: Skeleton, axis: Axis) -> Int {
  497 * position(body.hips, body.shoulder, 50, axis)
    + 81 * position(body.shoulder, body.head, 100, axis)
    + leg_moment(body.hips, body.near_leg, axis)
    + leg_moment(body.hips, body.far_leg, axis)
    + arm_moment(body.shoulder, body.near_arm, axis)
    + arm_moment(body.shoulder, body.far_arm, axis)
}

spec fn leg_moment(hips: Point, leg: Leg, axis: Axis) -> Int {
  100 * position(hips, leg.knee, 43, axis)
    + 46 * position(leg.knee, leg.ankle, 43, axis)
    + 15 * position(leg.ankle, leg.toe, 40, axis)
}

spec fn arm_moment(shoulder: Point, arm: Arm, axis: Axis) -> Int {
  28 * position(shoulder, arm.elbow, 44, axis) + 22 * position(arm.elbow, arm.hand, 53, axis)
}

// This is in hundredths of a millimeter.
spec fn position(from: Point, to: Point, percent: Int, axis: Axis) -> Int {
  match axis {
    :across => 100 * from.x + percent * (to.x - from.x)
    :up => 100 * from.y + percent * (to.y - from.y)
  }
}

// Wherever the figure is, its weight is never behind all of its joints, or ahead of them all. That
// would fail if the shares didn't add up to one body, even if both copies of them agreed.
pub proof fn weight_is_within_the_body(body: Skeleton, center: Point, back: Int, front: Int) {
  require is_center_of(center, body)
  require is_between(body.hips, back, front) and is_between(body.shoulder, back, front)
  require is_between(body.head, back, front)
  require is_leg_between(body.near_leg, back, front) and is_leg_between(body.far_leg, back, front)
  require is_arm_between(body.near_arm, back, front) and is_arm_between(body.far_arm, back, front)

  claim is_between(center, back, front)
}

spec fn is_between(point: Point, back: Int, front: Int) -> Bool { back <= point.x <= front }

spec fn is_leg_between(leg: Leg, back: Int, front: Int) -> Bool {
  back <= leg.knee.x <= front and back <= leg.ankle.x <= front and back <= leg.toe.x <= front
}

spec fn is_arm_between(arm: Arm, back: Int, front: Int) -> Bool {
  back <= arm.elbow.x <= front and back <= arm.hand.x <= front
}
