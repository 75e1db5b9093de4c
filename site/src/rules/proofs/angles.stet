part of body

// Shows that if each bone points where it's aimed, the angles between the bones are in the limits.

spec fn is_leg_aimed(hips: Point, leg: Leg, lean: F64, angles: LegAngles) -> Bool {
  thigh = angles.hip - lean
  shin = thigh - angles.knee
  is_aimed(hips, leg.knee, thigh_length, thigh)
    and is_aimed(leg.knee, leg.ankle, shin_length, shin)
    and is_aimed(leg.heel, leg.ball, heel_to_ball, 90.0 + (shin + angles.ankle))
}

spec fn is_arm_aimed(shoulder: Point, arm: Arm, lean: F64, angles: ArmAngles) -> Bool {
  upper_arm = angles.shoulder - lean
  is_aimed(shoulder, arm.elbow, upper_arm_length, upper_arm)
    and is_aimed(arm.elbow, arm.hand, forearm_length, upper_arm + angles.elbow)
}

// A limb's bone is off by at most 0.32°. The rest is for rounding.
spec fn reads_as(reading: Int, direction: F64) -> Bool {
  (reading - hundredths(direction) + 35).floor_mod(36_000) <= 70
}

// The sole behind the ball is shorter, and is off by at most 0.55°.
spec fn reads_roughly_as(reading: Int, direction: F64) -> Bool {
  (reading - hundredths(direction) + 60).floor_mod(36_000) <= 120
}

proof fn aimed_body_is_within(body: Skeleton, posture: Posture, limits: Limits) {
  require is_within(posture, limits)
  require is_aimed(body.hips, body.shoulder, trunk_length, 180.0 - posture.lean)
  require is_leg_aimed(body.hips, body.near_leg, posture.lean, posture.near_leg)
  require is_leg_aimed(body.hips, body.far_leg, posture.lean, posture.far_leg)
  require is_arm_aimed(body.shoulder, body.near_arm, posture.lean, posture.near_arm)
  require is_arm_aimed(body.shoulder, body.far_arm, posture.lean, posture.far_arm)

  claim measures_within(body, limits)

  (lean, trunk) = (posture.lean, measured(body.hips, body.shoulder) - 18_000)
  lean_is_kept(lean)
  hundredths_add_up(180.0 - lean, 0.0 - lean, 180.0)
  joint_is_within(0, 0.0, trunk, 0.0 - lean, lean, limits.trunk)
  leg_is_within(body.hips, body.near_leg, trunk, lean, posture.near_leg, limits)
  leg_is_within(body.hips, body.far_leg, trunk, lean, posture.far_leg, limits)
  arm_is_within(body.shoulder, body.near_arm, trunk, lean, posture.near_arm, limits)
  arm_is_within(body.shoulder, body.far_arm, trunk, lean, posture.far_arm, limits)
}

proof fn leg_is_within(
  hips: Point,
  leg: Leg,
  trunk: Int,
  lean: F64,
  angles: LegAngles,
  limits: Limits,
) {
  require -180.0 <= lean <= 180.0 and reads_as(trunk, 0.0 - lean)
  require is_leg_within(angles, limits) and is_leg_aimed(hips, leg, lean, angles)

  claim leg_measures_within(hips, leg, trunk, limits)

  (thigh, thigh_reading) = (angles.hip - lean, measured(hips, leg.knee))
  (shin, shin_reading) = (thigh - angles.knee, measured(leg.knee, leg.ankle))
  (to_sole, to_sole_reading) = (shin + angles.ankle, measured(leg.heel, leg.ball) - 9000)
  leg_angles_are_kept(lean, angles.hip, angles.knee, angles.ankle)
  joint_is_within(thigh_reading, thigh, trunk, 0.0 - lean, angles.hip, limits.hip)
  joint_is_within(thigh_reading, thigh, shin_reading, shin, angles.knee, limits.knee)
  hundredths_add_up(90.0 + to_sole, to_sole, 90.0)
  joint_is_within(to_sole_reading, to_sole, shin_reading, shin, angles.ankle, limits.ankle)
}

proof fn arm_is_within(
  shoulder: Point,
  arm: Arm,
  trunk: Int,
  lean: F64,
  angles: ArmAngles,
  limits: Limits,
) {
  require -180.0 <= lean <= 180.0 and reads_as(trunk, 0.0 - lean)
  require is_arm_within(angles, limits) and is_arm_aimed(shoulder, arm, lean, angles)

  claim arm_measures_within(shoulder, arm, trunk, limits)

  (upper, upper_reading) = (angles.shoulder - lean, measured(shoulder, arm.elbow))
  (lower, lower_reading) = (upper + angles.elbow, measured(arm.elbow, arm.hand))
  arm_angles_are_kept(lean, angles.shoulder, angles.elbow)
  joint_is_within(upper_reading, upper, trunk, 0.0 - lean, angles.shoulder, limits.shoulder)
  joint_is_within(lower_reading, lower, upper_reading, upper, angles.elbow, limits.elbow)
}

// Two bones are aimed in the directions a and b, which are a joint's angle apart.
proof fn joint_is_within(a_reading: Int, a: F64, b_reading: Int, b: F64, angle: F64, range: Range) {
  require reads_roughly_as(a_reading, a) and reads_as(b_reading, b)
  require differ_by(a, b, angle) and range.has(angle)

  claim reads_within(a_reading - b_reading, range)

  hundredths_add_up(a, b, angle)
  prove 100 * range.low - 1 <= hundredths(angle) <= 100 * range.high + 1
}

spec fn differ_by(a: F64, b: F64, angle: F64) -> Bool {
  -2000.0 <= a <= 2000.0
    and -2000.0 <= b <= 2000.0
    and -180.0 <= angle <= 180.0
    and (a - b - angle).abs() <= 1e-6
}

proof fn hundredths_add_up(a: F64, b: F64, angle: F64) {
  require differ_by(a, b, angle)

  claim -2 <= hundredths(a) - hundredths(b) - hundredths(angle) <= 2
}

// These three say that rounding in the floats' sums doesn't lose a joint's angle.
proof fn lean_is_kept(lean: F64) {
  require -180.0 <= lean <= 180.0

  claim differ_by(180.0 - lean, 0.0 - lean, 180.0) and differ_by(0.0, 0.0 - lean, lean)
}

proof fn leg_angles_are_kept(lean: F64, hip: F64, knee: F64, ankle: F64) {
  require -180.0 <= lean <= 180.0 and -180.0 <= hip <= 180.0
  require -180.0 <= knee <= 180.0 and -180.0 <= ankle <= 180.0

  claim differ_by(hip - lean, 0.0 - lean, hip)
  claim differ_by(hip - lean, hip - lean - knee, knee)
  claim differ_by(hip - lean - knee + ankle, hip - lean - knee, ankle)
  claim differ_by(90.0 + (hip - lean - knee + ankle), hip - lean - knee + ankle, 90.0)
}

proof fn arm_angles_are_kept(lean: F64, shoulder: F64, elbow: F64) {
  require -180.0 <= lean <= 180.0 and -180.0 <= shoulder <= 180.0 and -180.0 <= elbow <= 180.0

  claim differ_by(shoulder - lean, 0.0 - lean, shoulder)
  claim differ_by(shoulder - lean + elbow, shoulder - lean, elbow)
}
