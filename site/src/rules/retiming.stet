part of exercise

// Where a frame goes when a timeline that ended at `from` is stretched or squeezed to end at `to`.
pub fn retimed(frame: FrameNumber, from: Ending, to: Ending) -> FrameNumber {
  require frame <= from

  claim result == share(frame, from, to) and result <= to

  (2 * frame * to + from) / (2 * from)
}

// The frame that's nearest to the same share of the new length, or the later one on a tie.
spec fn share(frame: Int, from: Ending, to: Int) -> Int {
  (below, rest) = (frame * to / from, frame * to % from)
  if rest < from - rest { below } else { below + 1 }
}

// Stretches or squeezes the whole movement to the nearest length that it fits.
pub fn Exercise.retime(edit self, wanted: Int) {
  spec before = old self
  claim is_nearest_fit(@last_frame, before, wanted)

  // Nothing is lost, and only times change.
  claim @title == before.title and @limits == before.limits and @room == before.room
  claim @keys.size == before.keys.size and @clips.size == before.clips.size
  claim every i, was in before.keys {
    @keys[i].pose == was.pose
      and @keys[i].caption == was.caption
      and @keys[i].frame == share(was.frame, before.last_frame, @last_frame)
  }

  claim every i, was in before.clips {
    (@clips[i].part, @clips[i].surface, @clips[i].along) == (was.part, was.surface, was.along)
      and @clips[i].first == share(was.first, before.last_frame, @last_frame)
      and @clips[i].last == share(was.last, before.last_frame, @last_frame)
  }

  (from, to) = (@last_frame, @nearest_fit(wanted))
  @keys = @keys.map(keyframe => Keyframe { ..keyframe, frame: retimed(keyframe.frame, from, to) })
  @clips = @clips.map(clip => retimed_clip(clip, from, to))
  @last_frame = to
}

// These say what would spoil someone's work, without the rule for rounding.
pub proof fn retiming_does_no_harm(before: Exercise, wanted: Int) {
  spec after = after_retiming(before, wanted)

  // Slowing down is never refused, and the length that's already there changes nothing.
  claim if before.last_frame <= wanted <= 300 { after.last_frame == wanted }
  claim if wanted == before.last_frame { after == before }

  // No part comes loose at the start, at the end, or on a key pose where it was planted.
  claim every i, was in before.clips {
    (if was.first == 0 { after.clips[i].first == 0 })
      and (if was.last == before.last_frame { after.clips[i].last == after.last_frame })
      and every k, keyframe in before.keys {
        if was.is_active(keyframe.frame) { after.clips[i].is_active(after.keys[k].frame) }
      }
  }
}

spec fn after_retiming(exercise: Exercise, wanted: Int) -> Exercise {
  var changed = exercise
  changed.retime(wanted)
  changed
}

fn retimed_clip(clip: Clip, from: Ending, to: Ending) -> Clip {
  require clip.first <= from and clip.last <= from

  Clip { ..clip, first: retimed(clip.first, from, to), last: retimed(clip.last, from, to) }
}

// Whether a length fits depends on the rounding, so a shorter one may where a longer one doesn't.
fn Exercise.nearest_fit(self, wanted: Int) -> Ending {
  claim is_nearest_fit(result, self, wanted)

  middle = wanted.clamp(frames_a_second, most_frames)
  for distance in 0..(@last_frame - middle).abs() {
    invariant every other in 20..=300 {
      if (other - middle).abs() < distance { not keeps_apart(self, other) }
    }

    if Ending.of(middle + distance) is some(longer) and @fits(longer) { return longer }
    if Ending.of(middle - distance) is some(shorter) and @fits(shorter) { return shorter }
  }

  @last_frame
}

// No length from 1 to 15 s that keeps everything apart is nearer, or as near and longer.
spec fn is_nearest_fit(ending: Int, exercise: Exercise, wanted: Int) -> Bool {
  keeps_apart(exercise, ending) and every other in 20..=300 {
    (gap, other_gap) = ((ending - wanted).abs(), (other - wanted).abs())
    if keeps_apart(exercise, other) { gap < other_gap or (gap == other_gap and ending >= other) }
  }
}

// A squeeze can round two key poses onto one frame, or two of a part's contacts.
fn Exercise.fits(self, ending: Ending) -> Bool {
  claim result == keeps_apart(self, ending)

  proof shares_keep_their_order(@last_frame, ending)
  frames = @keys.map(keyframe => retimed(keyframe.frame, @last_frame, ending))
  if (frames.size - 1).any_below(index => frames[index] == frames[index + 1]) { return false }
  clips = @clips.map(clip => retimed_clip(clip, @last_frame, ending))
  for later, clip in clips {
    if clips[..later].any(earlier => earlier.clashes_with(clip)) { return false }
  }

  true
}

proof fn shares_keep_their_order(from: Ending, to: Ending) {
  claim every a in 0..=from {
    every b in a..=from { share(a, from, to) <= share(b, from, to) }
  }
}

spec fn keeps_apart(exercise: Exercise, to: Int) -> Bool {
  from = exercise.last_frame
  (every a in exercise.keys {
    every b in exercise.keys {
      if a.frame < b.frame { share(a.frame, from, to) < share(b.frame, from, to) }
    }
  })
    and every a in exercise.clips {
      every b in exercise.clips {
        if a.part == b.part and a.last < b.first {
          share(a.last, from, to) < share(b.first, from, to)
        }
      }
    }
}
