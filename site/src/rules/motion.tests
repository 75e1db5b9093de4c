import ./body { Leg, Skeleton }
import ./frames { solve_frame }
import ./helpers {
  at, body_at, on_both_feet, on_floor, on_rail, set_range, standing, standing_with,
}
import ./joints { ArmAngles, Joint, LegAngles, Limits }
import ./posing { set_tilt }
import ./room { Prop }
import ./timeline { Clip, Pose }

const squat = Pose { ..standing, hips: at(800, 650), lean: 35 }

test "the trunk eases from one key pose to the next, and then holds still" {
  var exercise = on_both_feet()
  exercise.set_pose(40, Pose { ..standing, lean: 32 })
  for (frame, lean) in [(0, 0.0), (10, 5.0), (20, 16.0), (40, 32.0), (60, 32.0)] {
    expect Motion(exercise).posture(frame).lean.is_near(lean, 1e-9)
  }
}

test "a planted foot and hand stay put all through a squat, whatever the key pose says" {
  var exercise = standing_with([on_floor(:near_foot, 0, 60), on_rail(1300, 0, 60)])
  exercise.set_pose(30, Pose { ..squat, near_foot: at(1300, 300) })
  for frame in 0..=60 {
    body = body_at(exercise, frame)
    expect body.near_leg.heel.distance_to(at(940, 0)) < 4.0
    expect body.near_leg.toe.distance_to(at(1190, 0)) < 4.0
    expect body.near_arm.hand.distance_to(at(1300, 975)) < 4.0
  }
}

test "a foot travels between two contacts without a key pose" {
  exercise =
    standing_with([on_floor(:far_foot, 0, 20, x: 960), on_floor(:far_foot, 40, 60, x: 1040)])
  for (frame, x) in [(20, 960), (30, 1000), (40, 1040)] {
    expect body_at(exercise, frame).far_leg.ankle.distance_to(at(x, 80)) < 3.0
  }
}

test "a hand doesn't jump as it takes the rail or lets go" {
  var exercise = standing_with([on_rail(1300, 20, 35)])
  exercise.set_pose(30, squat)
  exercise.set_pose(60, standing)
  for frame in [20, 36] {
    hand = body_at(exercise, frame).near_arm.hand
    expect hand.distance_to(body_at(exercise, frame - 1).near_arm.hand) < 25.0
  }
}

test "a straight arm stays straight as it's raised overhead, by way of the front" {
  var exercise = on_both_feet()
  exercise.set_pose(40, Pose { ..standing, near_hand: at(1000, 2028) })
  expect body_at(exercise, 20).near_arm.hand.distance_to(at(1630, 1398)) < 3.0
}

test "the trunk stops where the hip's limit is, and leaves the feet alone" {
  var exercise = on_both_feet()
  exercise.set_pose(0, Pose { ..standing, hips: at(585, 495), lean: 40 })  // The thighs are level.
  set_range(edit exercise, :hip, 0, 100)
  expect Motion(exercise).posture(0).lean.is_near(10.0, 1e-6)
  expect body_at(exercise, 0).near_leg.ankle == at(1000, 80)
}

test "a lean that the hip allows is taken exactly, right up to its limit" {
  spare = each(0, 10)
  for lean in -20..=60 {
    var exercise = on_both_feet()
    exercise.set_pose(0, Pose { ..standing, hips: at(1000, 495), lean })  // The thighs are at 60°.
    set_range(edit exercise, :hip, -25, 60 + lean + spare)
    expect Motion(exercise).posture(0).lean == F64(lean)
  }
}

test "the trunk stays where it's posed as a foot is kicked up behind, and over the hips" {
  var exercise = standing_with([on_floor(:far_foot, 0, 60)])
  set_range(edit exercise, :trunk, -20, 90)
  for x in [990, 1005] {
    exercise.set_pose(0, Pose { ..standing, lean: 90, near_foot: at(x, 1226) })
    expect Motion(exercise).posture(0).lean == 90.0
  }
}

fn drawn(low: Int, high: Int, seed: u8) -> Int { low + (high - low) * Int(seed) / 255 }

// The hip keeps 5° from its limits, since rounding turns a nearly straight leg's thigh by up to 4°.
test "the figure takes any pose that its limits allow" (seeds: [u8; 5], spare: u8) {
  (lean, hip, knee) =
    (drawn(-45, 100, seeds[0]), drawn(-40, 155, seeds[1]), drawn(0, 160, seeds[2]))
  (shoulder, elbow) = (drawn(-90, 180, seeds[3]), drawn(0, 160, seeds[4]))
  var exercise = standing_with([])
  for (joint, angle) in [
    (Joint.trunk, lean),
    (Joint.hip, hip),
    (Joint.knee, knee),
    (Joint.shoulder, shoulder),
    (Joint.elbow, elbow),
  ] {
    exercise.set_low(joint, -180)
    exercise.set_high(joint, angle + 5 + Int(spare))
    exercise.set_low(joint, angle - 5 - Int(spare))
  }

  leg = LegAngles { hip: F64(hip), knee: F64(knee) }
  arm = ArmAngles { shoulder: F64(shoulder), elbow: F64(elbow) }
  wanted = Skeleton(Posture {
    hips: standing.hips,
    lean: F64(lean),
    near_leg: leg,
    far_leg: leg,
    near_arm: arm,
    far_arm: arm,
  })

  var pose = Pose { ..standing, lean }
  for part in Part.all { pose.put(part, wanted.place(part)) }
  exercise.set_pose(0, pose)
  expect Motion(exercise).posture(0).lean == F64(lean)
  for part in Part.all {
    expect body_at(exercise, 0).place(part).distance_to(wanted.place(part)) < 5.0
  }
}

// A lean and a near arm that the limits allow, with a degree to spare at the shoulder for rounding.
fn with_arm(pose: Pose, limits: Limits, seeds: [u8; 3]) -> Pose {
  lean = drawn(limits.trunk.low, limits.trunk.high, seeds[0])
  shoulder = drawn(limits.shoulder.low + 1, limits.shoulder.high - 1, seeds[1])
  elbow = drawn(limits.elbow.low, limits.elbow.high, seeds[2])
  hand = shoulder_above(pose.hips.vector(), F64(lean))
    .plus(Vector.toward(F64(shoulder - lean), 310.0))
    .plus(Vector.toward(F64(shoulder - lean + elbow), 320.0))
  Pose { ..pose, lean, near_hand: hand.point() }
}

// The longest exercise, with no contacts, and any arm from a stiff one to the most supple.
fn with_supple_trunk(seeds: [u8; 4]) -> Exercise {
  var exercise = standing_with([])
  exercise.end_at(300)
  set_range(edit exercise, :trunk, -45, 100)
  set_range(edit exercise, :hip, -45, 105)
  set_range(edit exercise, :shoulder, drawn(-90, 0, seeds[0]), drawn(180, 20, seeds[1]))
  set_range(edit exercise, :elbow, drawn(0, 80, seeds[2]), drawn(160, 80, seeds[3]))
  exercise
}

// The move is so slow that any jump stands out. An arm that set out the wrong way round would have
// to jump across what its shoulder doesn't allow.
fn expect_steady_swing(exercise: Exercise, first: Int) {
  motion = Motion(exercise)
  arms = List.filled_by(301 - first, it => motion.posture(first + it).near_arm)
  for index in 1..arms.size {
    expect (arms[index].shoulder - arms[index - 1].shoulder).abs() < 8.0
    expect (arms[index].elbow - arms[index - 1].elbow).abs() < 8.0
  }

  expect body_at(exercise, 300).near_arm.hand.distance_to(exercise.keys[1].pose.near_hand) < 6.0
}

test "a free arm never jumps between poses that the limits allow, at any lean" (
  limits: [u8; 4],
  from: [u8; 3],
  to: [u8; 3],
) {
  var exercise = with_supple_trunk(limits)
  exercise.set_pose(0, with_arm(standing, exercise.limits, from))
  exercise.set_pose(300, with_arm(standing, exercise.limits, to))
  expect_steady_swing(exercise, 0)
}

test "a free arm never jumps where the trunk gives way between two poses" (
  limits: [u8; 4],
  from: [u8; 3],
  to: [u8; 3],
) {
  var exercise = with_supple_trunk(limits)
  exercise.set_pose(0, with_arm(standing, exercise.limits, from))
  exercise.set_pose(300, with_arm(standing, exercise.limits, to))

  // A foot is put up in front for a while, which the hip only allows with the trunk nearly upright.
  exercise.set_prop(:step, Prop { left: 1400, top: 300 })
  for clip in [
    on_floor(:near_foot, 0, 0),
    Clip { part: :near_foot, surface: :step, along: 0, first: 150, last: 150 },
    on_floor(:near_foot, 300, 300),
  ] {
    expect exercise.add_clip(clip)
  }

  expect_steady_swing(exercise, 0)
}

test "an arm never jumps once it lets go of the rail, part of the way through a lean" (
  from: [u8; 3],
  to: [u8; 3],
  grip: u8,
) {
  var exercise = with_supple_trunk([0; 4])
  exercise.set_pose(0, with_arm(standing, exercise.limits, from))
  exercise.set_pose(300, with_arm(standing, exercise.limits, to))
  exercise.set_prop(:rail, Prop { left: 700, top: 1100 })
  expect exercise.add_clip(Clip { ..on_rail(1200, 0, 100), along: drawn(0, 900, grip) })
  if solve_frame(Motion(exercise), 100).out_of_reach.is_empty() {
    expect_steady_swing(exercise, 100)
  }
}

fn slope(leg: Leg) -> F64 {
  90.0 - leg.ball.vector().minus(leg.heel.vector()).direction()
}

test "a free foot turns about its ankle, as far as the ankle's limits allow" {
  var exercise = standing_with([on_floor(:near_foot, 0, 10)])
  exercise.set_pose(30, Pose { ..standing, near_foot: at(1415, 493) })  // The shin hangs straight.
  for (tilt, taken) in [(20, 20.0), (-20, -20.0), (90, 45.0), (-90, -35.0)] {
    set_tilt(edit exercise, 30, :near_foot, tilt)
    leg = body_at(exercise, 30).near_leg
    expect leg.ankle == at(1415, 493) and slope(leg).is_near(taken, 0.6) and not leg.is_bent
  }
}

test "a foot that's never planted turns about its ankle, even through the floor" {
  var exercise = standing_with([on_floor(:far_foot, 0, 60)])
  set_tilt(edit exercise, 0, :near_foot, 30)
  expect body_at(exercise, 0).near_leg.ankle.distance_to(at(1000, 80)) < 3.0
}

// No joint of the near foot moves this far from one frame to the next.
fn expect_smooth(exercise: Exercise, frames: [Int], most: F64) {
  for frame in frames {
    (was, now) = (body_at(exercise, frame - 1).near_leg, body_at(exercise, frame).near_leg)
    for (from, to) in [(was.heel, now.heel), (was.ball, now.ball), (was.toe, now.toe)] {
      expect from.distance_to(to) < most
    }
  }
}

// The foot leaves after frame 60 and lands on frame 240. That's so slow that any jump stands out.
fn slow_stride(from: Clip, to: Clip, hips: Int) -> Exercise {
  var exercise = standing_with([])
  exercise.end_at(300)
  exercise.set_prop(:step, Prop { left: 600, top: 150, is_present: from.surface != to.surface })
  set_range(edit exercise, :ankle, -70, 50)
  exercise.set_pose(0, Pose { ..standing, hips: at(hips, 840) })
  expect exercise.add_clip(Clip { ..from, first: 0, last: 60 })
  expect exercise.add_clip(Clip { ..to, first: 240, last: 300 })
  exercise
}

test "a tilted foot leaves the floor and lands with no jump, and never dips into it" {
  set_time_limit(120s)
  height = each(80, 110, 250)
  for before in [-20, 0, 3, 30, 60] {
    for between in [-30, 0, 25, 70] {
      var exercise =
        slow_stride(on_floor(:near_foot, 0, 0, x: 850), on_floor(:near_foot, 0, 0), 1000)
      set_tilt(edit exercise, 0, :near_foot, before)
      exercise.set_pose(150, Pose {
        ..exercise.keys[0].pose,
        near_foot: at(950, height),
        near_tilt: between,
      })

      set_tilt(edit exercise, 300, :near_foot, 45)
      expect_smooth(exercise, List.filled_by(300, it => it + 1), 9.0)
      for frame in 0..=300 {
        leg = body_at(exercise, frame).near_leg
        expect [leg.heel, leg.ball, leg.toe].all(it => it.y >= -3)
      }
    }
  }
}

// The step runs from 600 to 1120. The foot gets past its edge before it goes below its top.
test "a tilted foot doesn't jump or dip as it steps down from the step, or up onto it" {
  set_time_limit(120s)
  (along, is_down) = (each(250, 380), each(true, false))
  for tilt in [20, 45] {
    (step, floor) = (
      Clip { ..on_floor(:near_foot, 0, 0), surface: :step, along },
      on_floor(:near_foot, 0, 0, x: 1300),
    )
    var exercise = if is_down {
      slow_stride(step, floor, 1200)
    } else {
      slow_stride(floor, step, 1200)
    }

    set_tilt(edit exercise, 0, :near_foot, tilt)
    exercise.set_pose(150, Pose { ..exercise.keys[0].pose, near_foot: at(1330, 290) })
    expect_smooth(exercise, List.filled_by(300, it => it + 1), 12.0)
    expect body_at(exercise, 150).near_leg.ankle.distance_to(at(1330, 290)) < 3.0
    for frame in 0..=300 {
      leg = body_at(exercise, frame).near_leg
      expect [leg.heel, leg.ball, leg.toe].all(it => it.y >= if it.x <= 1120 { 147 } else { -3 })
    }
  }
}

test "the toes stay out of the floor when the ankle's limit tips the foot past its tilt" {
  var exercise = standing_with([on_floor(:near_foot, 0, 20, x: 700)])
  exercise.set_pose(0, Pose { ..standing, hips: at(1000, 860), near_tilt: 15 })
  exercise.set_pose(60, Pose {
    ..standing,
    hips: at(1150, 700),
    near_foot: at(720, 130),
    near_tilt: 15,
  })

  expect slope(body_at(exercise, 60).near_leg) > 25.0
  for frame in 20..=60 {
    leg = body_at(exercise, frame).near_leg
    expect leg.ball.y >= -3 and leg.toe.y >= -3
  }
}
