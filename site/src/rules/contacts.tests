import ./helpers { at, on_floor, on_rail, standing, standing_with }
import ./timeline { Pose }

test "a hand is planted on the nearest part of the rail, until its next clip" {
  var exercise = standing_with([on_rail(1250, 40, 50)])
  exercise.set_pose(10, Pose { ..standing, near_hand: at(1400, 1100) })
  plant(edit exercise, :near_hand, 10)
  expect exercise.clips[1] == on_rail(1400, 10, 39)
}

test "releasing and planting again leaves the clip as it was" {
  var exercise = standing_with([on_floor(:near_foot, 5, 60)])
  release(edit exercise, :near_foot, 20)
  expect exercise.clips == [on_floor(:near_foot, 5, 19)]
  plant(edit exercise, :near_foot, 20)
  expect exercise.clips == [on_floor(:near_foot, 5, 60)]
  release(edit exercise, :near_foot, 5)
  expect exercise.clips == []
}

test "a clip stops at its neighbors, and keeps at least one frame" {
  var exercise =
    standing_with([(20, 30), (0, 9), (50, 60)].map(it => on_floor(:far_foot, it.0, it.1)))
  shift(edit exercise, 0, 99)
  expect exercise.clips[0] == on_floor(:far_foot, 39, 49)
  set_first(edit exercise, 0, -5)
  expect exercise.clips[0] == on_floor(:far_foot, 10, 49)
  set_last(edit exercise, 0, 0)
  expect exercise.clips[0] == on_floor(:far_foot, 10, 10)
}
