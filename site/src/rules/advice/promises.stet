part of advice

// What every suggestion is proved to be. None of this runs.

spec fn is_safe(
  suggestion: Suggestion,
  exercise: Exercise,
  before: [Frame],
  finding: Finding,
) -> Bool {
  after = suggestion.frames
  is_made_from(suggestion, exercise)
    and (every frame in after { is_within(frame.posture, exercise.limits) })
    and (every frame in after { measures_within(frame.body, exercise.limits) })
    and (if suggestion.change is :lean(frame, _, to) {
      0 <= frame < after.size and after[frame].posture.lean == F64(to)
    })
    and (if suggestion.change is :hips(frame, ahead, down) {
      0 <= frame < after.size
        and frame < before.size
        and after[frame].body.hips.x == before[frame].body.hips.x + ahead
        and after[frame].body.hips.y == before[frame].body.hips.y - down
    })
    and spoils_nothing(before, after)
    and 0 <= finding.first <= finding.last + 1 <= after.size
    and suggestion.frames_left
      == after[finding.first..finding.last + 1].count(it => it.balance != :steady)
    and if suggestion.frames_left == 0 {
      every number in finding.first..=finding.last { after[number].balance is :steady }
    }
}

spec fn is_made_from(suggestion: Suggestion, exercise: Exercise) -> Bool {
  is_candidate(suggestion.change, exercise)
    and changes_only(suggestion.change, exercise, suggestion.exercise)
    and is_solution(suggestion.frames, suggestion.exercise)
}

// A lean is from the one that's shown, and a release is of a real contact and really is later.
// The hips are free, and move by 1 to 15 whole centimeters. They never rise, or sink by over 3 cm.
spec fn is_candidate(change: Change, exercise: Exercise) -> Bool {
  match change {
    :hips(frame, ahead, down) => 10 <= ahead.abs() <= 150
      and ahead % 10 == 0
      and 0 <= down <= 30
      and every clip in exercise.clips {
        not (clip.part is :hips and clip.first <= frame <= clip.last)
      }
    :lean(frame, from, _) => from == shown_pose(exercise, frame).lean
    :release(clip, last) => exercise.clips.has(clip) and clip.last < last
  }
}

spec fn changes_only(change: Change, before: Exercise, after: Exercise) -> Bool {
  opaque

  match change {
    :hips(frame, ahead, down) => is_reposed(after, before, frame) and every keyframe in after.keys {
      if keyframe.frame == frame {
        only_moves_hips(keyframe.pose, shown_pose(before, frame), ahead, down)
          and spares_feet(keyframe.pose, before, frame)
      }
    }
    :lean(frame, _, to) => is_reposed(after, before, frame) and every keyframe in after.keys {
      if keyframe.frame == frame {
        only_leans(keyframe.pose, shown_pose(before, frame), to)
          and spares_feet(keyframe.pose, before, frame)
      }
    }
    :release(clip, last) => has_same_setting(after, before)
      and after.keys == before.keys
      and only_releases(after.clips, before.clips, clip, last)
  }
}

// The hands go along with the shoulders. That takes a sine, so it's only tested.
spec fn only_leans(pose: Pose, shown: Pose, to: Int) -> Bool {
  pose.lean == to and pose.hips == shown.hips
}

// A pose can't hold a place that's over 10 m away.
spec fn only_moves_hips(pose: Pose, shown: Pose, ahead: Int, down: Int) -> Bool {
  pose.lean == shown.lean
    and pose.hips.x == (shown.hips.x + ahead).clamp(-10_000, 10_000)
    and pose.hips.y == (shown.hips.y - down).clamp(-10_000, 10_000)
}

// The feet stay as they were posed, or for a new key pose as they were shown.
spec fn spares_feet(pose: Pose, before: Exercise, frame: Int) -> Bool {
  has_same_feet(pose, before.key_pose(frame) else shown_pose(before, frame))
}

spec fn only_releases(after: [Clip], before: [Clip], clip: Clip, last: Int) -> Bool {
  after.size == before.size and every index, was in before {
    now = after[index]
    now == Clip { ..was, last: now.last } and now.last == if was == clip { last } else { was.last }
  }
}

// No frame's verdict gets worse, and no frame loses a contact that it had.
spec fn spoils_nothing(before: [Frame], after: [Frame]) -> Bool {
  before.size == after.size and every number, frame in before {
    (frame.balance is not :steady or after[number].balance is :steady)
      and (frame.balance is not :wobbly or after[number].balance is :steady | :wobbly)
      and (frame.balance is :unsupported or after[number].balance is not :unsupported)
      and after[number].out_of_reach.size <= frame.out_of_reach.size
      and loses_no_contact(frame, after[number])
  }
}

// Only counting the missed contacts would allow a lean that reaches a rail but pulls a foot loose.
spec fn loses_no_contact(before: Frame, after: Frame) -> Bool {
  every clip in after.out_of_reach {
    any was in before.out_of_reach { was.part == clip.part }
  }
}

spec fn are_in_reach(ankles: [Point], hips: Point, depth: Int) -> Bool {
  every ankle in ankles {
    (across, up) = (hips.x - ankle.x, hips.y - depth - ankle.y)
    across * across + up * up <= 829 * 829
  }
}
