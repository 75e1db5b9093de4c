import ./examples { Example }
import ./exercise { Exercise }
import ./frames { solve }
import ./geometry { Point }
import ./helpers { at, on_both_feet, on_floor, on_rail, standing, standing_with }
import ./joints { ArmAngles, LegAngles, Posture }
import ./room { Prop }
import ./timeline { Pose }

fn found_in(exercise: Exercise) -> List<(Fault, Int, Int)> {
  review(solve(exercise), exercise.room).map(it => (it.fault, it.first, it.last))
}

expect found_in(Example.squat.exercise()) == []
expect found_in(Example.blank.exercise()) == []

test "each draft balances on its key poses, and falls backward between them" {
  exercise = each(Example.chair, Example.step).exercise()
  frames = solve(exercise)
  expect exercise.keys.all(it => frames[it.frame].balance == :steady)
  expect found_in(exercise).map(it => it.0) == [Fault.unsteady(:backward)]
}

test "a single frame with no contact is found, and two gaps are two findings" {
  exercise = standing_with([on_floor(:far_foot, 0, 9), on_floor(:near_foot, 11, 57)])
  expect found_in(exercise) == [(Fault.unsupported, 10, 10), (Fault.unsupported, 58, 60)]
}

test "a finding knows its worst frame" {
  var exercise = on_both_feet()
  expect exercise.add_clip(on_rail(2000, 10, 50))
  exercise.set_pose(25, Pose { ..standing, lean: -8 })
  exercise.set_pose(26, Pose { ..standing, lean: -6 })
  [finding] = review(solve(exercise), exercise.room) else panic("expected one finding")
  expect finding.fault == :out_of_reach(:near_hand) and 23 <= finding.worst <= 25

  // The shoulder is then at (932, 1393), which is 1147 mm from the grip, and the arm is 630 long.
  expect 515 <= finding.size <= 519
}

test "a foot that's dragged through the step is found" {
  var exercise = standing_with([on_floor(:far_foot, 0, 60)])
  exercise.set_prop(:step, Prop { left: 1250, top: 170 })
  exercise.set_pose(40, Pose { ..standing, near_foot: at(1148, 110) })

  // Halfway, the toe is at 1264, which is just short of 15 mm deep.
  expect found_in(exercise) == [(Fault.inside(:step), 21, 60)]
}

test "a squat in a fifth of a second is too quick to judge" {
  var exercise = on_both_feet()
  exercise.set_pose(4, Pose { ..standing, hips: at(850, 640), lean: 35 })

  // It eases in, so the weight moves less than 40 mm on the first frame.
  expect found_in(exercise) == [(Fault.rushed, 2, 4)]
}

test "a hand is too quick above 3 m/s, though the weight hardly moves" {
  (distance, is_quick) = each((145, false), (155, true))
  var exercise = on_both_feet()
  exercise.set_pose(0, Pose { ..standing, far_hand: at(1300, 1200) })
  exercise.set_pose(1, Pose { ..standing, far_hand: at(1300 + distance, 1200) })
  expect found_in(exercise) == [(Fault.rushed, 1, 1)].filter(_ => is_quick)
}

test "hips that sink over 15 mm into the seat are found, and feet that tuck under it aren't" {
  (height, is_sunk) = each((530, false), (529, true))
  var exercise = on_both_feet()
  exercise.set_prop(:seat, Prop { left: 600, top: 450 })
  exercise.set_pose(0, Pose { ..standing, hips: at(750, height), lean: 45 })
  expect found_in(exercise).filter(it => it.0 is :inside(_))
    == [(Fault.inside(:seat), 0, 60)].filter(_ => is_sunk)
}

test "a foot that's through the floor is found" {
  var exercise = standing_with([on_floor(:far_foot, 0, 60)])
  exercise.set_pose(0, Pose { ..standing, hips: at(1000, 860), near_foot: at(1000, 50) })
  expect found_in(exercise) == [(Fault.inside(:floor), 0, 60)]
}

test "legs that stand through the seat are found" {
  var exercise = on_both_feet()
  exercise.set_prop(:seat, Prop { left: 800, top: 450 })
  expect found_in(exercise) == [(Fault.inside(:seat), 0, 60)]
}

// Walks along each bone, at most a millimeter at a time, looking for a point that's in the box.
fn enters(bones: [(Point, Point)], left: Int, right: Int, bottom: Int, top: Int) -> Bool {
  bones.any(((from, to)) => 501.any_below(step => {
    point = from.vector().part_way(to.vector(), F64(step) / 500.0)
    F64(left) < point.x < F64(right) and F64(bottom) < point.y < F64(top)
  }))
}

test "any bone that goes through the seat or the step is found, and no other" (seeds: [u8; 12]) {
  angles = seeds.map(it => 1.4 * F64(it))
  body = Skeleton(Posture {
    hips: at(700 + 3 * Int(seeds[0]), 545 + 2 * Int(seeds[1])),
    lean: angles[2],
    near_leg: LegAngles { hip: angles[3], knee: angles[4], ankle: angles[5] },
    far_leg: LegAngles { hip: angles[6], knee: angles[7] },
    near_arm: ArmAngles { shoulder: angles[8], elbow: angles[9] },
    far_arm: ArmAngles { shoulder: angles[10], elbow: angles[11] },
  })

  var bones: List<(Point, Point)> = [(body.hips, body.shoulder), (body.shoulder, body.head)]
  for leg in [body.near_leg, body.far_leg] {
    bones.extend([
      (body.hips, leg.knee),
      (leg.knee, leg.ankle),
      (leg.ankle, leg.heel),
      (leg.heel, leg.toe),
    ])
  }

  // A bone has to be 15 mm deep. The seat is a board 48 mm thick, and the arms hang beside it.
  room = Room { seat: Prop { left: 800, top: 450 }, step: Prop { left: 800, top: 300 } }
  expect if is_inside(body, :seat, room) {
    enters(bones, 814, 1226, 401, 436)
  } else {
    not enters(bones, 815, 1225, 402, 435)
  }

  for arm in [body.near_arm, body.far_arm] {
    bones.extend([(body.shoulder, arm.elbow), (arm.elbow, arm.hand)])
  }

  expect if is_inside(body, :step, room) {
    enters(bones, 814, 1306, -9999, 286)
  } else {
    not enters(bones, 815, 1305, -9999, 285)
  }
}
