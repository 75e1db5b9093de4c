// Solves a limb: finds the angles that bring its hand or foot to a target, or toward it if the
// limb's length or its joint limits don't allow that.
import ./body { forearm_length, shin_length, thigh_length, upper_arm_length }
import ./geometry { Vector, turned_near }
import ./joints { ArmAngles, LegAngles, Limits, Range, is_arm_within, is_leg_within }

// `turn` is 1 for a middle joint that folds forward, like an elbow, and -1 for one like a knee.
data Limb { upper: F64, lower: F64, turn: F64 }

const leg = Limb { upper: F64(thigh_length), lower: F64(shin_length), turn: -1.0 }
const arm = Limb { upper: F64(upper_arm_length), lower: F64(forearm_length), turn: 1.0 }

// `target` is where the ankle should be, measured from the hips. `thigh` is where the thigh has to
// point for that, whatever the hip allows.
pub data LegAim { target: Vector, thigh: F64 }

pub fn aim_leg(target: Vector, limits: Limits) -> LegAim {
  LegAim { target, thigh: leg.upper_direction(target, limits.knee) }
}

// The sole takes its tilt if it can.
pub fn solve_leg(aim: LegAim, lean: F64, limits: Limits, tilt: F64 = 0.0) -> LegAngles {
  claim is_leg_within(result, limits)

  hip = fit(aim.thigh + lean, limits.hip)
  knee = fit(leg.bend_toward(aim.target, hip - lean), limits.knee)
  LegAngles { hip, knee, ankle: fit(lean + knee - hip - tilt, limits.ankle) }
}

// How many degrees past its limit the ankle would have to go for the sole to take this tilt.
pub fn ankle_strain(aim: LegAim, tilt: F64, limits: Limits) -> F64 {
  shin = aim.thigh - leg.bend_toward(aim.target, aim.thigh)
  needed = turned_near(-shin - tilt, limits.ankle.middle())
  (needed - limits.ankle.nearest(needed)).abs()
}

// Where the ankle is, measured from the hips.
pub fn ankle_of(angles: LegAngles, lean: F64) -> Vector {
  thigh = angles.hip - lean
  Vector.toward(thigh, leg.upper).plus(Vector.toward(thigh - angles.knee, leg.lower))
}

// `target` is where the hand should be, measured from the shoulder.
pub fn solve_arm(target: Vector, lean: F64, limits: Limits) -> ArmAngles {
  claim is_arm_within(result, limits)

  shoulder = fit(arm.upper_direction(target, limits.elbow) + lean, limits.shoulder)
  ArmAngles { shoulder, elbow: fit(arm.bend_toward(target, shoulder - lean), limits.elbow) }
}

// A hand that's `length` from the shoulder points this way while the shoulder is at 0°.
fn resting_direction(length: F64, lean: F64, limits: Limits) -> F64 {
  arm.offset(length, limits.elbow) - lean
}

// One end of a swing. `shoulder` is the angle that it asks for, whether or not that's allowed, and
// `direction` is the hand's. That's written with as many turns as the shoulder needs to get there.
pub data Reach { length: F64, direction: F64, shoulder: F64 }

// `target` is where the hand should be, measured from the shoulder.
pub fn Reach.new(target: Vector, lean: F64, limits: Limits) -> Reach {
  resting = resting_direction(target.length(), lean, limits)
  direction = turned_near(target.direction(), resting + limits.shoulder.middle())
  Reach { length: target.length(), direction, shoulder: direction - resting }
}

// On its way, a hand may be wanted this many degrees past the shoulder's limit, and the forearm
// then points at it. Much farther, and `solve_arm` would find it nearer the other way round.
const most_overshoot = 20.0

// Where a hand is wanted, part of the way through a swing round the shoulder. The trunk may not
// have kept pace with it, so this goes by the lean as it is now.
pub fn Reach.part_way(self, to: Reach, share: F64, lean: F64, limits: Limits) -> Vector {
  length = @length + (to.length - @length) * share
  direction = @direction + (to.direction - @direction) * share
  resting = resting_direction(length, lean, limits)
  low = min(F64(limits.shoulder.low) - most_overshoot, min(@shoulder, to.shoulder))
  high = max(F64(limits.shoulder.high) + most_overshoot, max(@shoulder, to.shoulder))
  Vector.toward(direction.clamp(resting + low, resting + high), length)
}

fn fit(angle: F64, range: Range) -> F64 {
  claim range.has(result)

  range.nearest(turned_near(angle, range.middle()))
}

fn Limb.upper_direction(self, target: Vector, bends: Range) -> F64 {
  target.direction() - @turn * @offset(target.length(), bends)
}

// The law of cosines gives the bend that spans the distance. The upper bone then points to one
// side of the target, by as much as that bend brings the limb's end back.
fn Limb.offset(self, distance: F64, bends: Range) -> F64 {
  cosine = (distance * distance - @upper * @upper - @lower * @lower) / (2.0 * @upper * @lower)
  bend = bends.nearest(cosine.clamp(-1.0, 1.0).acos().to_degrees()).to_radians()
  (@lower * bend.sin()).atan2(@upper + @lower * bend.cos()).to_degrees()
}

fn Limb.bend_toward(self, target: Vector, upper_direction: F64) -> F64 {
  rest = target.minus(Vector.toward(upper_direction, @upper))
  @turn * (rest.direction() - upper_direction)
}
