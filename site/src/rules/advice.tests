import ./examples { Example }
import ./findings { review }
import ./helpers { at, on_both_feet, on_floor, standing, standing_with }
import ./joints { Range }
import ./timeline { Pose }

fn advice_on(exercise: Exercise) -> List<Suggestion> {
  frames = solve(exercise)
  suggest(exercise, frames, review(frames, exercise.room)[0])
}

fn is_flawless(exercise: Exercise) -> Bool { review(solve(exercise), exercise.room).is_empty() }

test "rising from a chair takes more lean before the seat is left, and no more than is needed" {
  chair = Example.chair.exercise()
  [suggestion] = advice_on(chair) else panic("expected one suggestion")
  :lean(30, 20, to) = suggestion.change else panic("expected a lean on the second key pose")
  expect is_flawless(suggestion.exercise) and suggestion.exercise.clips == chair.clips
  expect apply(chair, :lean(30, 20, to - 2)) is some(less) and not is_flawless(less)
}

test "stepping up is mended by leaving the back foot down for longer" {
  suggestion = advice_on(Example.step.exercise())[0]
  expect suggestion.change is :release(Clip { part: :far_foot, last: 50, .. }, _)
  expect is_flawless(suggestion.exercise)
}

test "a lean isn't suggested if the trunk or the hip may not go that far" {
  var chair = Example.chair.exercise()
  if each(true, false) {
    chair.limits.trunk = Range { low: 0, high: 25 }
  } else {
    chair.limits.hip = Range { low: -10, high: 105 }
  }

  expect advice_on(chair).all(it => it.change is :release(_, _))
}

test "a figure that tips forward is told to lean back" {
  var exercise = on_both_feet()
  exercise.set_pose(30, Pose { ..standing, hips: at(1080, 900), lean: 45 })
  exercise.set_pose(60, standing)
  suggestion = advice_on(exercise)[0]
  expect suggestion.change is :lean(30, 45, to) and to < 45
  expect is_flawless(suggestion.exercise)
}

test "a gap between two contacts is closed exactly" {
  left = on_floor(:far_foot, 0, 9)
  suggestions = advice_on(standing_with([left, on_floor(:near_foot, 15, 60)]))
  expect suggestions.map(it => it.change) == [Change.release(left, 14)]
}

test "a fall that spans two key poses is mended by two suggestions" {
  tipped = Pose { ..standing, hips: at(1080, 900), lean: 45 }
  var exercise = on_both_feet()
  for frame in [0, 60] { exercise.set_pose(frame, tipped) }
  first = advice_on(exercise)[0]
  expect first.frames_left == first.frames.count(it => it.balance != :steady)
  expect first.frames_left > 0
  expect is_flawless(advice_on(first.exercise)[0].exercise)
}

test "staying seated until the last moment balances, but is turned down as a rush" {
  chair = Example.chair.exercise()
  frames = solve(chair)
  problem = Problem { exercise: chair, frames, finding: review(frames, chair.room)[0] }
  change = Change.release(chair.clips[0], 65)
  changed = apply(chair, change) else panic("the clip should fit")
  expect solve(changed).all(it => it.balance == :steady)
  expect problem.vet(change, changed) is none
}
