part of exercise

// Where a frame goes when a timeline that ended at `from` is stretched or squeezed to end at `to`.
pub fn retimed(frame: FrameNumber, from: Ending, to: Ending) -> FrameNumber {
  require frame <= from

  (2 * frame * to + from) / (2 * from)
}

// Stretches or squeezes the whole movement to the nearest length that it fits.
pub fn Exercise.retime(edit self, wanted: Int) {
  (from, to) = (@last_frame, @nearest_fit(wanted))
  @keys = @keys.map(keyframe => Keyframe { ..keyframe, frame: retimed(keyframe.frame, from, to) })
  @clips = @clips.map(clip => retimed_clip(clip, from, to))
  @last_frame = to
}

fn retimed_clip(clip: Clip, from: Ending, to: Ending) -> Clip {
  Clip { ..clip, first: retimed(clip.first, from, to), last: retimed(clip.last, from, to) }
}

// Whether a length fits depends on the rounding, so a shorter one may where a longer one doesn't.
fn Exercise.nearest_fit(self, wanted: Int) -> Ending {
  middle = wanted.clamp(frames_a_second, most_frames)
  for distance in 0..(@last_frame - middle).abs() {
    if Ending.of(middle + distance) is some(longer) and @fits(longer) { return longer }
    if Ending.of(middle - distance) is some(shorter) and @fits(shorter) { return shorter }
  }

  @last_frame
}

// A squeeze can round two key poses onto one frame, or two of a part's contacts.
fn Exercise.fits(self, ending: Ending) -> Bool {
  frames = @keys.map(keyframe => retimed(keyframe.frame, @last_frame, ending))
  if (frames.size - 1).any_below(index => frames[index] == frames[index + 1]) { return false }
  clips = @clips.map(clip => retimed_clip(clip, @last_frame, ending))
  not clips.size.any_below(later => later.any_below(it => clips[it].clashes_with(clips[later])))
}
