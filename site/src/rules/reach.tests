import ./joints { Degrees }

const limits = Limits {}

// These work forward from the angles, which is the plain direction.
fn ankle_at(angles: LegAngles, lean: F64) -> Vector {
  thigh = angles.hip - lean
  Vector.toward(thigh, 415.0).plus(Vector.toward(thigh - angles.knee, 415.0))
}

fn hand_at(angles: ArmAngles, lean: F64) -> Vector {
  upper = angles.shoulder - lean
  Vector.toward(upper, 310.0).plus(Vector.toward(upper + angles.elbow, 320.0))
}

fn inside(range: Range, seed: Degrees) -> F64 {
  F64(range.low + seed.floor_mod(range.high - range.low + 1))
}

test "a seated leg has two right angles" {
  angles = solve_leg(aim_leg(Vector { x: 415.0, y: -415.0 }, limits), 0.0, limits)
  expect angles.hip.is_near(90.0, 1e-6) and angles.knee.is_near(90.0, 1e-6)
  expect angles.ankle.is_near(0.0, 1e-6)
}

test "a foot gets to any place that the limits allow" (
  trunk: Degrees,
  hip: Degrees,
  knee: Degrees,
) {
  lean = inside(limits.trunk, trunk)
  target =
    ankle_at(LegAngles { hip: inside(limits.hip, hip), knee: inside(limits.knee, knee) }, lean)
  expect ankle_at(solve_leg(aim_leg(target, limits), lean, limits), lean).minus(target).length()
    < 0.01
}

test "a hand gets to any place that the limits allow" (
  trunk: Degrees,
  raise: Degrees,
  bend: Degrees,
) {
  lean = inside(limits.trunk, trunk)
  angles = ArmAngles { shoulder: inside(limits.shoulder, raise), elbow: inside(limits.elbow, bend) }
  target = hand_at(angles, lean)
  expect hand_at(solve_arm(target, lean, limits), lean).minus(target).length() < 0.01
}

test "an arm points straight at what it can't reach" {
  angles = solve_arm(Vector { x: 2000.0, y: 0.0 }, 10.0, limits)
  expect angles.shoulder.is_near(100.0, 1e-6) and angles.elbow.is_near(0.0, 1e-6)
}

test "a target on the shoulder itself folds the elbow as far as it goes" {
  expect solve_arm(Vector { x: 0.0, y: 0.0 }, 0.0, limits).elbow == 145.0
}
