import ./helpers { on_both_feet, on_floor, on_rail, standing, standing_with }

fn key_frames(exercise: Exercise) -> List<Int> { exercise.keys.map(it => Int(it.frame)) }

test "posing a frame twice makes one key pose, and keeps its caption" {
  var exercise = on_both_feet()
  exercise.set_pose(40, standing)
  exercise.set_pose(20, standing)
  exercise.set_caption(20, "Bow")
  exercise.set_pose(20, Pose { ..standing, lean: 30 })
  expect key_frames(exercise) == [0, 20, 40]
  expect exercise.keys[1].caption == "Bow" and exercise.keys[1].pose.lean == 30
}

test "a key pose can't pass its neighbor, and the only one can't be removed" {
  var exercise = on_both_feet()
  exercise.set_pose(40, standing)
  exercise.move_key(0, 55)
  exercise.move_key(1, 99)
  expect key_frames(exercise) == [39, 60]
  exercise.remove_key(39)
  exercise.remove_key(60)
  expect key_frames(exercise) == [60]
}

test "a clip is refused if it overlaps another, or has nothing to rest on" {
  var exercise = standing_with([on_floor(:near_foot, 10, 20)])
  expect not exercise.add_clip(on_floor(:near_foot, 20, 30))
  expect not exercise.add_clip(Clip { ..on_rail(1300, 0, 5), surface: :seat })
  expect not exercise.add_clip(Clip { ..on_rail(1300, 0, 5), part: :far_foot })
  expect exercise.add_clip(on_floor(:near_foot, 21, 30))
  expect not exercise.set_clip(0, on_floor(:near_foot, 10, 21))
  expect exercise.set_clip(0, on_floor(:near_foot, 0, 20))
}

test "taking the rail away removes only its contacts" {
  var exercise = standing_with([on_rail(1300, 0, 9), on_floor(:far_foot, 0, 60)])
  exercise.set_prop(:rail, Prop { ..exercise.room.rail, is_present: false })
  expect exercise.clips == [on_floor(:far_foot, 0, 60)]
}

test "a contact that lasts to the end follows the end, which stops at the last key pose" {
  var exercise = standing_with([on_floor(:near_foot, 0, 60), on_floor(:far_foot, 0, 50)])
  exercise.set_pose(45, standing)
  exercise.end_at(100)
  expect exercise.clips == [on_floor(:near_foot, 0, 100), on_floor(:far_foot, 0, 50)]
  exercise.end_at(0)
  expect exercise.clips == [on_floor(:near_foot, 0, 45), on_floor(:far_foot, 0, 45)]
}

test "a saved exercise reads back, unless it has been made to break a rule" {
  text = json.encode(on_both_feet())
  expect json.try_decode<Exercise>(text) == on_both_feet()
  expect json.try_decode<Exercise>(text.replace(`"part":"far_foot"`, `"part":"near_foot"`)) is none
  expect json.try_decode<Exercise>(text.replace(`"last":60`, `"last":61`)) is none
  expect json.try_decode<Exercise>(text.replace(`"x":1000`, `"x":99999999999`)) is none
}

fn posed_at(frames: [Int], clips: [Clip]) -> Exercise {
  var exercise = standing_with(clips)
  for frame in frames { exercise.set_pose(frame, standing) }
  exercise
}

fn retimed_to(take exercise: Exercise, wanted: Int) -> Exercise {
  exercise.retime(wanted)
  exercise
}

test "retiming takes each time to the nearest frame, and the later one on a tie" {
  exercise = retimed_to(posed_at([10, 20, 45], [on_rail(1300, 5, 30), on_rail(1400, 50, 60)]), 26)

  // The shares are 4.33, 8.67 and 19.5, and 2.17, 13 and 21.67.
  expect key_frames(exercise) == [0, 4, 9, 20] and exercise.last_frame == 26
  expect exercise.clips == [on_rail(1300, 2, 13), on_rail(1400, 22, 26)]
}

test "retiming stops at 1 s and at 15 s" {
  expect retimed_to(on_both_feet(), Int.min_value()).last_frame == 20
  expect retimed_to(on_both_feet(), Int.max_value()).last_frame == 300
}

test "a squeeze that would join two key poses takes the nearest length that doesn't" {
  // Frame 1 rounds to 0 at any length under a half.
  expect key_frames(retimed_to(posed_at([1], []), 20)) == [0, 1]
  expect retimed_to(posed_at([1], []), 20).last_frame == 30

  // Frames 30 and 31 meet at 41, and are apart at both 40 and 42.
  expect key_frames(retimed_to(posed_at([30, 31], []), 41)) == [0, 21, 22]

  // Frames 15 and 16 are apart at 21 and 25, and at nothing in between.
  lengths = [22, 23, 24].map(wanted => retimed_to(posed_at([15, 16], []), wanted).last_frame)
  expect lengths == [21, 25, 25]
}

test "a squeeze keeps a part's contacts apart in any order, and lets different parts' meet" {
  (early, late) = (on_floor(:near_foot, 0, 30), on_floor(:near_foot, 31, 60, x: 1100))
  expect retimed_to(standing_with([late, early]), 41).clips
    == [on_floor(:near_foot, 22, 42, x: 1100), on_floor(:near_foot, 0, 21)]
  expect retimed_to(standing_with([early, on_floor(:far_foot, 31, 60)]), 41).clips
    == [on_floor(:near_foot, 0, 21), on_floor(:far_foot, 21, 41)]
}

test "a key pose on every frame can't be squeezed at all" {
  crowded = posed_at(List.filled_by(61, frame => frame), [])
  expect retimed_to(crowded, each(20, 59)) == crowded
}

test "a stretch moves both ends of a contact, even if that opens a gap before the next" {
  exercise = standing_with([on_floor(:near_foot, 0, 30), on_floor(:near_foot, 31, 60)])
  expect retimed_to(exercise, 120).clips
    == [on_floor(:near_foot, 0, 60), on_floor(:near_foot, 62, 120)]
}
