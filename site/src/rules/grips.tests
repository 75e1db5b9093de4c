// Makes any edits at all, and checks the rules on what comes out with plain arithmetic.
import json
import ./advice { suggest }
import ./body { Foot, Part }
import ./examples { Example }
import ./findings { Finding, review }
import ./frames { Frame, solve }
import ./joints { Degrees, Joint }
import ./opening { read_exercise }
import ./posing { set_tilt }
import ./room { Prop }

type Distance = Int where -3000 <= it <= 3000

type Edit =
  | pose(Handle, FrameNumber, Distance, Distance)
  | tilt(Foot, FrameNumber, Degrees)
  | move_furniture(Surface, Distance, Distance)
  | remove_furniture(Surface)
  | plant(Part, FrameNumber)
  | release(Part, FrameNumber)
  | move_key(u8, Distance)
  | move_clip(u8, Distance)
  | limit(Joint, Degrees, Degrees)
  | end_at(FrameNumber)

fn make(edit exercise: Exercise, change: Edit) {
  frames = exercise.last_frame + 1
  match change {
    :pose(handle, frame, across, up) =>
      pull(edit exercise, :figure(handle, frame % frames), across, up)
    :tilt(foot, frame, degrees) => set_tilt(edit exercise, frame % frames, foot, degrees)
    :move_furniture(surface, across, up) => pull(edit exercise, :prop(surface), across, up)
    :remove_furniture(surface) =>
      exercise.set_prop(surface, Prop { ..exercise.room.prop(surface), is_present: false })
    :plant(part, frame) => contacts.plant(edit exercise, part, frame % frames)
    :release(part, frame) => contacts.release(edit exercise, part, frame % frames)
    :move_key(index, across) =>
      pull(edit exercise, :key_pose(Int(index) % exercise.keys.size), across, 0)
    :move_clip(index, across) => if not exercise.clips.is_empty() {
      pull(edit exercise, :clip(Int(index) % exercise.clips.size), across, 0)
    }
    :limit(joint, low, high) => {
      exercise.set_low(joint, low)
      exercise.set_high(joint, high)
    }
    :end_at(frame) => exercise.end_at(frame)
  }
}

fn expect_reported(frame: Frame, findings: [Finding]) {
  faults = findings.filter(it => it.covers(frame.number)).map(it => it.fault)
  expect faults.any(it => it is :unsteady(_) | :unsupported) == (frame.balance != :steady)
  for part in Part.all {
    expect faults.has(:out_of_reach(part)) == frame.out_of_reach.any(clip => clip.part == part)
  }
}

test "after any edits, each bad frame is reported, and advice helps" (
  example: Example,
  changes: List<Edit>,
) {
  set_time_limit(120s)
  var exercise = example.exercise()
  for change in changes { make(edit exercise, change) }
  frames = solve(exercise)
  findings = review(frames, exercise.room)
  for frame in frames { expect_reported(frame, findings) }

  steady = frames.count(it => it.balance == :steady)
  for suggestion in findings.flat_map(finding => suggest(exercise, frames, finding)) {
    expect solve(suggestion.exercise).count(it => it.balance == :steady) > steady
  }
}

test "whatever edits make can be saved, and opened again" (
  example: Example,
  changes: List<Edit>,
  words: Text,
) {
  var exercise = example.exercise()
  exercise.set_title(words.repeat(20))
  exercise.set_caption(0, words.repeat(20))
  for change in changes { make(edit exercise, change) }
  expect read_exercise(json.encode(exercise)) == :opened(exercise)
}

test "only tilting changes a tilt" (example: Example, changes: List<Edit>) {
  set_time_limit(120s)
  var exercise = example.exercise()
  for change in changes {
    (keys, frames) = (copy exercise.keys, solve(exercise))
    make(edit exercise, change)
    if change is :tilt(_, _, _) | :pose(:tilt(_), _, _, _) { continue }
    for index, keyframe in exercise.keys {
      (near, far) = (keyframe.pose.near_tilt, keyframe.pose.far_tilt)
      if change is :move_key(_, _) {
        expect near == keys[index].pose.near_tilt and far == keys[index].pose.far_tilt
      } else {
        was = frames[keyframe.frame]
        expect F64(near) == was.near_tilt.round() and F64(far) == was.far_tilt.round()
      }
    }
  }
}
