const upright = Posture { hips: Point { x: 1000, y: 910 } }

test "standing straight, the soles are on the floor" {
  body = Skeleton(upright)
  expect body.shoulder == Point { x: 1000, y: 1400 }
  expect body.near_leg.heel == Point { x: 940, y: 0 }
  expect body.near_leg.ball == Point { x: 1120, y: 0 }
  expect body.near_leg.toe == Point { x: 1190, y: 0 }
  expect body.place(:far_hand) == Point { x: 1000, y: 770 }
}

test "knees bend backward and elbows forward, each on its own side" {
  near_leg = LegAngles { hip: 90.0, knee: 90.0 }
  body = Skeleton(Posture { ..upright, near_leg, far_arm: ArmAngles { elbow: 90.0 } })
  expect body.place(:near_foot) == Point { x: 1415, y: 495 }
  expect body.place(:far_foot) == Point { x: 1000, y: 80 }
  expect body.place(:far_hand) == Point { x: 1320, y: 1090 }
  expect body.place(:near_hand) == Point { x: 1000, y: 770 }
}

expect Skeleton(upright).segments().sum(segment => segment.weight) == 1000

test "standing, the weight is over the ankles and a little above the hips" {
  // Only the head (8.1% at 14 mm) and the feet (3% at 76 mm) are ahead of the ankles.
  center = Skeleton(upright).center_of_weight()
  expect center.x == 1003
  expect 950 < center.y < 1010
}

test "holding both arms out brings the weight forward" {
  // The upper arms are 5.6% at 136 mm and the forearms 4.4% at 480 mm, which adds 29 mm.
  out = ArmAngles { shoulder: 90.0 }
  expect Skeleton(Posture { ..upright, near_arm: out, far_arm: out }).center_of_weight().x == 1032
}

// This leaves a tenth of the allowance unused, which covers the directions between those tried.
test "no bone comes near to failing the check on its aim, all the way round" {
  origin = Point { x: 0, y: 0 }
  length = each(
    trunk_length, neck_length, thigh_length, shin_length, heel_length, sole_length, heel_to_ball,
    toes_length, upper_arm_length, forearm_length,
  )
  for aim in 0..36_000 {
    reading = measured(origin, bone_end(origin, length, F64(aim) / 100.0))
    error = (reading - aim + 18_000).floor_mod(36_000) - 18_000
    expect error.abs() <= 9000 / length
  }
}

test "the ball of a straight sole never comes near to failing the check on its aim" {
  heel = Point { x: 0, y: 0 }
  for aim in 0..36_000 {
    reading = measured(heel, ball_between(heel, bone_end(heel, sole_length, F64(aim) / 100.0)))
    expect ((reading - aim + 18_000).floor_mod(36_000) - 18_000).abs() <= 9000 / heel_to_ball
  }
}

test "with the heel up and the toes bent as far, the toes are level" {
  leg = Skeleton(Posture { ..upright, near_leg: LegAngles { ankle: -30.0, toes: 30.0 } }).near_leg
  expect leg.ball == leg.heel.moved(155, -90) and leg.toe == leg.ball.moved(70, 0)
}
