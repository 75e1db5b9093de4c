import ./dots { drag }
import ./frames { solve }
import ./helpers { at, on_both_feet }

test "a key pose keeps only what the body could do" {
  var exercise = on_both_feet()
  drag(edit exercise, 0, :part(:far_hand), at(9000, 1398))
  expect exercise.keys[0].pose.far_hand == at(1630, 1398)
  set_lean(edit exercise, 0, 500)
  expect exercise.keys[0].pose.lean == 60
}

fn tilts(exercise: Exercise) -> List<(Int, Int)> {
  exercise.keys.map(it => (Int(it.pose.near_tilt), Int(it.pose.far_tilt)))
}

test "a tilt eases as the lean does, and a new key pose takes it rounded" {
  var exercise = on_both_feet()
  set_tilt(edit exercise, 40, :near_foot, 32)
  set_tilt(edit exercise, 40, :far_foot, -999)
  expect [0, 10, 20, 40, 60].map(it => solve(exercise)[it].near_tilt)
    == [0.0, 5.0, 16.0, 32.0, 32.0]

  // By frame 13 it has come 24.8% of the way.
  set_lean(edit exercise, 13, 5)
  expect tilts(exercise) == [(0, 0), (8, -22), (32, -90)]
}

test "tilting a foot changes nothing else, and tilting it back undoes it" {
  var exercise = on_both_feet()
  for degrees in [30, 90, -90] {
    set_tilt(edit exercise, 0, :near_foot, degrees)
    expect solve(exercise).all(it => it.body.hips == at(1000, 908))
  }

  set_tilt(edit exercise, 0, :near_foot, 0)
  expect exercise == on_both_feet()
}
