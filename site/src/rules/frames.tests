import ./helpers {
  at, on_both_feet, on_floor, on_rail, set_range, standing, standing_with, tilt_both,
}
import ./joints { Joint, LegAngles }
import ./timeline { Pose }

// The whole body is tipped forward, so that its weight is past the toes.
const tipped = Pose { ..standing, hips: at(1200, 880), lean: 20 }

test "a hand on the rail holds the figure up on just the frames of its clip" {
  var exercise = standing_with([on_floor(:near_foot, 0, 60), on_rail(1600, 10, 20)])
  exercise.set_pose(0, tipped)
  frames = solve(exercise)
  expect frames.filter(it => it.balance == :steady).map(it => it.number)
    == List.filled_by(11, i => 10 + i)
  expect frames[20].base == Support { back: 940, front: 1640 }
  expect frames[21].base == Support { back: 940, front: 1190 }
  expect frames[21].balance == :toppling
}

test "a hand that can't reach the rail is flagged, and holds nothing up" {
  var exercise = standing_with([on_floor(:near_foot, 0, 60), on_rail(2050, 0, 60)])
  exercise.set_pose(0, tipped)
  frame = solve(exercise)[5]
  expect frame.out_of_reach == [on_rail(2050, 0, 60)] and frame.balance == :toppling
}

test "a foot that only happens to be on the floor isn't a contact" {
  expect solve(standing_with([])).all(frame => frame.balance == :unsupported)
}

test "a foot is flagged if its ankle is in place but too stiff to keep the sole flat" {
  var exercise = on_both_feet()
  exercise.set_pose(0, tipped)
  expect solve(exercise)[0].out_of_reach.is_empty()
  set_range(edit exercise, :ankle, -5, 5)
  frame = solve(exercise)[0]
  expect frame.body.near_leg.ankle.distance_to(at(1000, 80)) < 3.0
  expect frame.out_of_reach.size == 2
}

test "rounding never flags a foot that can reach" {
  var exercise = on_both_feet()
  set_range(edit exercise, :ankle, -70, 50)
  for x in 700..1300 by 13 {
    exercise.set_pose(0, Pose { ..standing, hips: at(x, 845) })
    exercise.set_pose(60, Pose { ..standing, hips: at(2000 - x, 640), lean: 30 })
    for frame in solve(exercise) {
      leg = frame.posture.near_leg
      if leg.ankle < 50.0 { expect frame.planted.size == 2 }

      // The deepest of these need more ankle than can be entered, so the sole is leveled by hand.
      level = LegAngles { ..leg, ankle: frame.posture.lean + leg.knee - leg.hip }
      body = Skeleton(Posture { ..frame.posture, near_leg: level, far_leg: level })
      expect exercise.clips.all(clip => touches(body, clip, exercise, frame.number))
    }
  }
}

test "at every tilt, a foot that can reach turns about its ball or its heel, and isn't flagged" {
  var exercise = on_both_feet()
  set_range(edit exercise, :ankle, -70, 50)
  var reached = Set<Int>()
  for x in 100..1500 by 37 {
    for y in 200..980 by 53 {
      for tilt in -90..=90 {
        exercise.set_pose(0, Pose { ..standing, hips: at(x, y), near_tilt: tilt })
        frame = solve_frame(Motion(exercise), 0)
        leg = frame.body.near_leg
        is_stretched = frame.target(exercise.clips[0], exercise.room).distance_to(at(x, y)) > 829.0
        is_at_a_limit = [Joint.hip, Joint.knee, Joint.ankle].any(joint => {
          range = exercise.limits.range(joint)
          not (F64(range.low) + 0.01 < frame.posture.angles(joint)[0] < F64(range.high) - 0.01)
        })

        if is_stretched or is_at_a_limit { continue }

        reached.add(tilt)
        expect frame.planted.has(exercise.clips[0])
        sine = F64(tilt).to_radians().sin()
        expect F64(leg.heel.y).is_near(max(180.0 * sine, 0.0), 4.5)
        expect F64(leg.toe.y).is_near(max(-250.0 * sine, 0.0), 4.5)
      }
    }
  }

  expect reached.size == 181
}

test "a tilt that the ankle's limit or the leg's length rules out is flagged" {
  var stiff = on_both_feet()
  set_range(edit stiff, :ankle, -5, 5)
  tilt_both(edit stiff, 0, each(40, -20))
  expect solve(stiff)[0].out_of_reach.size == 2

  // Rocking this far back takes the ankles from under legs that were already straight.
  var stretched = on_both_feet()
  set_range(edit stretched, :ankle, -70, 50)
  stretched.set_pose(0, Pose { ..standing, hips: at(1200, 884) })
  expect solve(stretched)[0].out_of_reach.is_empty()
  tilt_both(edit stretched, 0, -30)
  expect solve(stretched)[0].out_of_reach.size == 2
}
