import ./geometry { Point }
import ./joints { LegAngles, Posture }

// The step runs from 1400 to 1920, and is 170 high. With the hips at 1080, level soles are on it.
fn footing_on_step(along: Int, hips: Int, near_leg: LegAngles) -> (Int, Int)? {
  clip = Clip { part: :near_foot, surface: :step, along, first: 0, last: 0 }
  body = Skeleton(Posture { hips: Point { x: 1400 + along, y: hips }, near_leg })
  footing(clip, body, Room {}).map(it => (it.back, it.front))
}

test "a heel that hangs off the step bears nothing" {
  expect footing_on_step(10, 1080, LegAngles {}) == (1400, 1600)
}

test "an end is lifted once it's over 5 mm up" {
  // These leave the heel 3 mm above where a level one would be, and the tip 7.
  (heel_up, toes_up) = (LegAngles { ankle: -2.0 }, LegAngles { ankle: 2.0 })
  expect footing_on_step(100, 1082, heel_up) == (1440, 1690)
  expect footing_on_step(100, 1083, heel_up) == (1620, 1690)
  expect footing_on_step(100, 1078, toes_up) == (1440, 1690)
  expect footing_on_step(100, 1079, toes_up) == (1440, 1440)
}

test "a foot bears nothing if all of it that's down is past the edge" {
  (heel_up, toes_up) = (LegAngles { ankle: -30.0, toes: 30.0 }, LegAngles { ankle: 20.0 })
  expect footing_on_step(380, 1130, heel_up) == (1900, 1920)
  expect footing_on_step(400, 1130, heel_up) == (1920, 1920)
  expect footing_on_step(401, 1130, heel_up) is none
  expect footing_on_step(60, 1095, toes_up) == (1400, 1400)
  expect footing_on_step(59, 1095, toes_up) is none
}
