import ./helpers { on_both_feet, on_floor, on_rail, standing, standing_with }

fn key_frames(exercise: Exercise) -> List<Int> { exercise.keys.map(it => Int(it.frame)) }

test "posing a frame twice makes one key pose, and keeps its caption" {
  var exercise = on_both_feet()
  exercise.set_pose(40, standing)
  exercise.set_pose(20, standing)
  exercise.set_caption(20, "Bow")
  exercise.set_pose(20, Pose { ..standing, lean: 30 })
  expect key_frames(exercise) == [0, 20, 40]
  expect exercise.keys[1].caption == "Bow" and exercise.keys[1].pose.lean == 30
}

test "a key pose can't pass its neighbor, and the only one can't be removed" {
  var exercise = on_both_feet()
  exercise.set_pose(40, standing)
  exercise.move_key(0, 55)
  exercise.move_key(1, 99)
  expect key_frames(exercise) == [39, 60]
  exercise.remove_key(39)
  exercise.remove_key(60)
  expect key_frames(exercise) == [60]
}

test "a clip is refused if it overlaps another, or has nothing to rest on" {
  var exercise = standing_with([on_floor(:near_foot, 10, 20)])
  expect not exercise.add_clip(on_floor(:near_foot, 20, 30))
  expect not exercise.add_clip(Clip { ..on_rail(1300, 0, 5), surface: :seat })
  expect not exercise.add_clip(Clip { ..on_rail(1300, 0, 5), part: :far_foot })
  expect exercise.add_clip(on_floor(:near_foot, 21, 30))
  expect not exercise.set_clip(0, on_floor(:near_foot, 10, 21))
  expect exercise.set_clip(0, on_floor(:near_foot, 0, 20))
}

test "taking the rail away removes only its contacts" {
  var exercise = standing_with([on_rail(1300, 0, 9), on_floor(:far_foot, 0, 60)])
  exercise.set_prop(:rail, Prop { ..exercise.room.rail, is_present: false })
  expect exercise.clips == [on_floor(:far_foot, 0, 60)]
}

test "a contact that lasts to the end follows the end, which stops at the last key pose" {
  var exercise = standing_with([on_floor(:near_foot, 0, 60), on_floor(:far_foot, 0, 50)])
  exercise.set_pose(45, standing)
  exercise.end_at(100)
  expect exercise.clips == [on_floor(:near_foot, 0, 100), on_floor(:far_foot, 0, 50)]
  exercise.end_at(0)
  expect exercise.clips == [on_floor(:near_foot, 0, 45), on_floor(:far_foot, 0, 45)]
}

test "a saved exercise reads back, unless it has been made to break a rule" {
  text = json.encode(on_both_feet())
  expect json.try_decode<Exercise>(text) == on_both_feet()
  expect json.try_decode<Exercise>(text.replace(`"part":"far_foot"`, `"part":"near_foot"`)) is none
  expect json.try_decode<Exercise>(text.replace(`"last":60`, `"last":61`)) is none
  expect json.try_decode<Exercise>(text.replace(`"x":1000`, `"x":99999999999`)) is none
}
