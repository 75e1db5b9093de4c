import ./contacts { plant, release }
import ./examples { Example }
import ./frames { solve }
import ./helpers { at, on_both_feet, on_floor, tilt_both }

test "dragging the shoulders makes a key pose, and the arms go along" {
  var exercise = on_both_feet()
  drag(edit exercise, 20, :shoulders, at(1500, 908 + 866))
  expect exercise.keys.map(it => (Int(it.frame), Int(it.pose.lean))) == [(0, 0), (20, 30)]
  expect exercise.keys[1].pose.near_hand.distance_to(at(1245, 702)) < 3.0
}

test "dragging a planted foot slides its clip, and makes no key pose" {
  var exercise = on_both_feet()
  drag(edit exercise, 20, :part(:far_foot), at(1040, 500))
  expect exercise.clips[1] == on_floor(:far_foot, 0, 60, x: 1040) and exercise.keys.size == 1
  exercise.remove_clip(1)
  expect shown_pose(exercise, 0).far_foot.distance_to(at(1040, 80)) < 3.0
}

test "the hips can't be dragged so high that the feet leave the floor" {
  var exercise = on_both_feet()
  drag(edit exercise, 0, :part(:far_foot), at(1300, 80))
  drag(edit exercise, 0, :part(:hips), at(1100, 2000))
  expect solve(exercise)[0].planted.size == 2
}

test "with the heels up at 30°, the hips can be dragged about 5 cm higher" {
  var exercise = Example.blank.exercise()
  tilt_both(edit exercise, 0, 30)
  drag(edit exercise, 0, :part(:hips), at(1180, 1500))
  frame = solve(exercise)[0]
  expect 950 <= frame.body.hips.y <= 960 and frame.planted.size == 2
}

// A level foot is left out, since a drag only stops for its leg's length and not for its ankle.
test "at any tilt, dragging the hips up again and again pulls no foot off" {
  for degrees in -20..=55 {
    if degrees == 0 { continue }
    for (across, up) in [(0, 10), (0, 900), (-200, 300), (300, 300)] {
      var exercise = Example.blank.exercise()
      tilt_both(edit exercise, 0, degrees)
      if solve_frame(Motion(exercise), 0).planted.size < 2 { continue }
      for _ in 0..12 {
        drag(edit exercise, 0, :part(:hips), shown_pose(exercise, 0).hips.moved(across, up))
        expect solve_frame(Motion(exercise), 0).planted.size == 2
      }
    }
  }
}

test "a tilted foot slides just as far as it's dragged, and is planted where it's shown" {
  var exercise = on_both_feet()
  set_tilt(edit exercise, 0, :far_foot, each(40, -15))
  ankle = shown_pose(exercise, 0).far_foot
  drag(edit exercise, 0, :part(:far_foot), ankle.moved(-20, 0))
  expect (exercise.clips[1].along - 980).abs() <= 2
  release(edit exercise, :far_foot, 0)
  plant(edit exercise, :far_foot, 0)
  expect (exercise.clips[1].along - 980).abs() <= 3
}

test "a foot in the air is tilted about its ankle by its dot" {
  var exercise = Example.step.exercise()

  // The dot is 170 mm behind the ankle and 80 below it, and this is a quarter turn from there.
  drag(edit exercise, 30, :tilt(:near_foot), at(1020 - 80, 330 + 170))
  expect exercise.keys[1].pose.near_tilt == 90 and exercise.keys[1].pose.near_foot == at(1020, 330)
}
